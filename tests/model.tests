// Runs random histories on the file system and on a slow model of the spec. The model keeps no
// totals: it tries each change on a copy of its files, and counts everything before and after.
import quota { Grace, Ledger, Limit, Limits, Mismatch, Owner, OwnerKind, Owners, Refused, Resource }
import random { Rng }
import quota/filesystem { FileId, FileSystem, Problem }

// A pointer block has four slots, so a file has at most 12 + 4 + 16 + 64 blocks.
const block_size = 16
const max_size = 96 * block_size
const disk_blocks = 70
const ids: List<u32> = [0, 0x10, 0xffff_ffff]

// A new file has to be judged before `create` gives it an id. No real id is negative, so this one
// stands in for it without replacing another file.
const unissued_id = FileId(-1)

data ModelFile { owners: Owners, bytes: List<u8> = [], written: Set<Int> = Set() }

// What the books hold besides usage.
data Policy {
  limits: Map<(Owner, Resource), Limit> = Map(),
  defaults: Map<(OwnerKind, Resource), Limit> = Map(),
  exempt: Set<Owner> = Set(),
  deadlines: Map<(Owner, Resource), Moment> = Map(),
  grace: Grace = Grace { blocks: 20s, files: 10s },
}

type Model {
  files: Map<FileId, ModelFile> = Map(),
  created: List<FileId> = [],
  policy: Policy = Policy {},
  now: Moment = Moment.epoch(),
  shelf: List<Books> = [],
}

// Saved books, and the model's policy when they were saved.
data Books {
  bytes: List<u8>,
  policy: Policy,
  // Whether the running file system saved them or was restored from them, and whom it has handed
  // over since.
  is_known: Bool = true,
  leavers: Set<Owner> = Set(),
}

type Outcome = done | refused(Refused) | problem(Problem)

// Names each pointer block by its tree, its level and its position there, and counts the names.
fn ModelFile.blocks(self) -> Int {
  var pointer_blocks = Set<(Int, Int, Int)>()
  for index in @written {
    for (first, end, levels) in [(12, 16, 1), (16, 32, 2), (32, 96, 3)] {
      if not first <= index < end { continue }
      for level in 1..=levels {
        pointer_blocks.add((levels, level, (index - first) / (1 << (2 * level))))
      }
    }
  }

  @written.size + pointer_blocks.size
}

fn used(files: Map<FileId, ModelFile>, owner: Owner, resource: Resource) -> Int {
  var total = 0
  for _, file in files {
    if owner != :user(file.owners.user) and owner != :group(file.owners.group) { continue }
    total += if resource is :blocks { file.blocks() } else { 1 }
  }

  total
}

fn free_blocks(files: Map<FileId, ModelFile>) -> Int {
  disk_blocks - files.values().sum(file => file.blocks())
}

fn all_owners() -> List<Owner> {
  ids.map(id => Owner.user(id)) + ids.map(id => Owner.group(id))
}

fn all_meters() -> List<(Owner, Resource)> {
  all_owners().flat_map(owner => Resource.all.map(resource => (owner, resource)))
}

// Takes off an owner's limits, mark and deadlines.
fn Policy.forget(edit self, owner: Owner) {
  @limits.retain((meter, _) => meter.0 != owner)
  @deadlines.retain((meter, _) => meter.0 != owner)
  _ = @exempt.swap_remove(owner)
}

// Gives an owner the limits, mark and deadlines that they have in another policy.
fn Policy.take_owner_from(edit self, other: Policy, owner: Owner) {
  @forget(owner)
  for meter in Resource.all.map(resource => (owner, resource)) {
    if other.limits.get(meter) is some(limit) { @limits[meter] = limit }
    if other.deadlines.get(meter) is some(deadline) { @deadlines[meter] = deadline }
  }

  if other.exempt.has(owner) { _ = @exempt.add(owner) }
}

fn Model.has_own_limit(self, owner: Owner, resource: Resource) -> Bool {
  @policy.limits.get((owner, resource)) is some(given)
    and (given.soft is not none or given.hard is not none)
}

fn Model.limit(self, owner: Owner, resource: Resource) -> Limit {
  if @has_own_limit(owner, resource) { return @policy.limits[(owner, resource)] }
  if @policy.exempt.has(owner) { return Limit {} }
  kind = if owner is :user(_) { OwnerKind.users } else { OwnerKind.groups }
  @policy.defaults.get((kind, resource)) else Limit {}
}

fn Model.is_listed(self, owner: Owner) -> Bool {
  @policy.exempt.has(owner)
    or Resource.all.any(
      resource => used(@files, owner, resource) > 0 or @has_own_limit(owner, resource)
    )
}

fn Model.period(self, resource: Resource) -> Duration {
  if resource is :blocks { @policy.grace.blocks } else { @policy.grace.files }
}

// What the spec says of making a file look like this.
fn Model.judge(self, id: FileId, file: ModelFile) -> Outcome {
  var after = copy @files
  after[id] = file
  @judge_all(after)
}

// What the spec says of making all of the files look like this, in one call.
fn Model.judge_all(self, after: Map<FileId, ModelFile>) -> Outcome {
  if free_blocks(after) < 0 { return :problem(:disk_full) }
  for (owner, resource) in all_meters() {
    total = used(after, owner, resource)
    if total <= used(@files, owner, resource) { continue }
    limit = @limit(owner, resource)
    if limit.hard is some(hard) and total > hard {
      return :refused(Refused { owner, resource, reason: :hard_limit })
    }

    time_left = if @policy.deadlines.get((owner, resource)) is some(deadline) {
      deadline - @now
    } else {
      @period(resource)
    }

    if limit.soft is some(soft) and total > soft and time_left <= 0s {
      return :refused(Refused { owner, resource, reason: :grace_expired })
    }
  }

  :done
}

fn Model.update_clocks(edit self) {
  for (owner, resource) in all_meters() {
    if @limit(owner, resource).soft is some(soft) and used(@files, owner, resource) > soft {
      if not @policy.deadlines.has((owner, resource)) {
        @policy.deadlines[(owner, resource)] = @now + @period(resource)
      }
    } else {
      _ = @policy.deadlines.swap_remove((owner, resource))
    }
  }
}

fn any_id(edit rng: Rng) -> u32 { ids[rng.below(ids.size)] }

fn any_owners(edit rng: Rng) -> Owners {
  Owners { user: any_id(edit rng), group: any_id(edit rng) }
}

fn any_owner(edit rng: Rng) -> Owner {
  if rng.below(2) == 0 { :user(any_id(edit rng)) } else { :group(any_id(edit rng)) }
}

fn any_file(model: Model, edit rng: Rng) -> FileId {
  model.files.keys()[rng.below(model.files.size)]
}

fn any_limits(edit rng: Rng) -> Limits {
  Limits { blocks: any_limit(edit rng, 40), files: any_limit(edit rng, 4) }
}

fn any_limit(edit rng: Rng, scale: Int) -> Limit {
  var limit = Limit {}
  if rng.below(3) > 0 { limit.soft = rng.below(scale) }
  if rng.below(3) > 0 { limit.hard = rng.below(2 * scale) }
  limit
}

fn create(edit fs: FileSystem, edit model: Model, edit rng: Rng) -> Outcome {
  file = ModelFile { owners: any_owners(edit rng) }
  expected = model.judge(unissued_id, file)
  id = fs.create(file.owners, model.now) catch refused {
    expect expected == :refused(refused)
    return expected
  }

  expect expected == :done and not model.files.has(id)
  model.files[id] = file
  model.created.push(id)
  expected
}

fn write(edit fs: FileSystem, edit model: Model, edit rng: Rng) -> Outcome {
  id = any_file(model, edit rng)
  offset = rng.below(if rng.below(2) == 0 { max_size } else { max_size / 3 })
  bytes =
    List.filled_by(rng.below(if rng.below(2) == 0 { 200 } else { 20 }), _ => u8(1 + rng.below(255)))
  var file = copy model.files[id]
  for at, byte in bytes {
    file.bytes.grow_to(offset + at + 1, 0)
    file.bytes[offset + at] = byte
    file.written.add((offset + at) / block_size)
  }

  expected = if file.bytes.size > max_size {
    Outcome.problem(:file_too_large)
  } else {
    model.judge(id, file)
  }

  expect outcome_of(() => fs.write(id, offset, bytes, model.now)) == expected
  if expected is :done { model.files[id] = file }
  expected
}

fn change_owners(edit fs: FileSystem, edit model: Model, edit rng: Rng) -> Outcome {
  id = any_file(model, edit rng)
  file = ModelFile { ..model.files[id], owners: any_owners(edit rng) }
  expected = model.judge(id, file)
  expect outcome_of(() => fs.change_owners(id, file.owners, model.now)) == expected
  if expected is :done { model.files[id] = file }
  expected
}

fn hand_over(edit fs: FileSystem, edit model: Model, edit rng: Rng) -> Outcome {
  leaver = any_id(edit rng)
  successor = any_id(edit rng)
  if leaver == successor {
    expect fs.hand_over(leaver, successor, model.now).is_empty()
    return :done
  }

  handed = model.created.filter(id => model.files.get(id)?.owners.user == leaver)
  var after = copy model.files
  for id in handed { after[id].owners.user = successor }
  expected = model.judge_all(after)
  returned = fs.hand_over(leaver, successor, model.now) catch refused {
    expect expected == :refused(refused)
    return expected
  }

  expect expected == :done and returned == handed
  model.files = after
  model.policy.forget(:user(leaver))

  model.shelf.retain(books => books.is_known)  // Nothing is promised of the others from here on.
  for edit books in model.shelf { _ = books.leavers.add(:user(leaver)) }
  expected
}

fn save(fs: FileSystem, model: Model) -> Books {
  Books { bytes: fs.ledger.save(), policy: model.policy }
}

// Goes back to saved books, except for the numbers that were handed over since.
fn restore(edit fs: FileSystem, edit model: Model, books: Books) -> List<Mismatch> {
  ledger = Ledger.load(books.bytes)
  corrections = fs.restore(ledger, model.now)
  for owner in all_owners() {
    recorded = ledger.account(owner).usage()
    counted = fs.ledger.account(owner).usage()
    expect corrections
        .filter(each => each.owner == owner)
        .map(each => (each.recorded, each.counted))
      == if recorded == counted { [] } else { [(recorded, counted)] }
  }

  live = replace(edit model.policy, books.policy)
  for leaver in books.leavers { model.policy.take_owner_from(live, leaver) }
  corrections
}

fn restore_earlier(edit fs: FileSystem, edit model: Model, edit rng: Rng) {
  at = rng.below(model.shelf.size)
  model.shelf[at].is_known = true
  books = model.shelf[at]
  _ = restore(edit fs, edit model, books)
}

fn restore_current(edit fs: FileSystem, edit model: Model) {
  books = save(fs, model)
  expect restore(edit fs, edit model, books).is_empty()
}

// Puts the files on a new file system, which knows none of the saved books, and restores some.
fn restart(edit fs: FileSystem, edit model: Model, edit rng: Rng) {
  fs = FileSystem(disk_blocks, block_size)
  files = model.files.values()
  model.files = Map()
  model.created = []
  for file in files {
    id = fs.create(file.owners, model.now)
    for index in file.written {
      offset = index * block_size
      fs.write(id, offset, file.bytes[offset..].first_items(block_size), model.now)
    }

    fs.truncate(id, file.bytes.size)
    model.files[id] = file
    model.created.push(id)
  }

  for edit books in model.shelf {
    books.is_known = false
    books.leavers = Set()
  }

  restore_earlier(edit fs, edit model, edit rng)
}

fn outcome_of(call: fn() fails Refused | Problem) -> Outcome {
  call() catch failure {
    return match failure {
      Refused(refused) => :refused(refused)
      Problem(problem) => :problem(problem)
    }
  }

  :done
}

fn truncate(edit fs: FileSystem, edit model: Model, edit rng: Rng) {
  id = any_file(model, edit rng)
  size = rng.below(max_size + 1)
  fs.truncate(id, size)
  edit file = model.files[id]
  file.bytes.truncate(size)
  file.bytes.grow_to(size, 0)
  file.written.retain(index => index * block_size < size)
}

fn remove(edit fs: FileSystem, edit model: Model, edit rng: Rng) {
  id = any_file(model, edit rng)
  fs.remove(id)
  _ = model.files.swap_remove(id)
}

fn set_grace(edit fs: FileSystem, edit model: Model, edit rng: Rng) {
  model.policy.grace = Grace { blocks: rng.below(3) * 10s, files: rng.below(3) * 10s }
  fs.set_grace(model.policy.grace)
}

fn set_limits(edit fs: FileSystem, edit model: Model, owner: Owner, limits: Limits) {
  fs.set_limits(owner, limits, model.now)
  model.policy.limits[(owner, :blocks)] = limits.blocks
  model.policy.limits[(owner, :files)] = limits.files
}

fn set_default(edit fs: FileSystem, edit model: Model, edit rng: Rng) {
  kind = OwnerKind.all[rng.below(2)]
  limits = any_limits(edit rng)
  fs.set_default(kind, limits, model.now)
  model.policy.defaults[(kind, :blocks)] = limits.blocks
  model.policy.defaults[(kind, :files)] = limits.files
}

fn set_exempt(edit fs: FileSystem, edit model: Model, edit rng: Rng) {
  owner = any_owner(edit rng)
  is_exempt = rng.below(3) == 0
  fs.set_exempt(owner, is_exempt, model.now)
  if is_exempt {
    _ = model.policy.exempt.add(owner)
  } else {
    _ = model.policy.exempt.swap_remove(owner)
  }
}

// What a history has to have before it can take a step.
type Need = nothing | file | books | defaults

// Each step is drawn in proportion to its weight.
table Step        | weight: Size | needs: Need {
  create          | 24           | :nothing
  write           | 56           | :file
  change_owners   | 24           | :file
  truncate        | 8            | :file
  remove          | 16           | :file
  hand_over       | 8            | :nothing
  set_limits      | 16           | :nothing
  set_grace       | 8            | :nothing
  set_default     | 10           | :defaults
  set_exempt      | 10           | :defaults
  clear_limits    | 19           | :defaults
  save            | 9            | :nothing
  restore_earlier | 12           | :books
  restore_current | 8            | :nothing
  restart         | 3            | :books
}

// A step that lacks its file or its books makes those instead.
fn any_step(model: Model, edit rng: Rng, uses_defaults: Bool) -> Step {
  steps = Step.all
    .filter(step => uses_defaults or step.needs is not :defaults)
    .flat_map(step => List.filled(step.weight, step))
  step = steps[rng.below(steps.size)]
  match step.needs {
    :file if model.files.is_empty() => :create
    :books if model.shelf.is_empty() => :save
    else => step
  }
}

fn take_step(edit fs: FileSystem, edit model: Model, edit rng: Rng, step: Step) -> Outcome {
  match step {
    :create => return create(edit fs, edit model, edit rng)
    :write => return write(edit fs, edit model, edit rng)
    :change_owners => return change_owners(edit fs, edit model, edit rng)
    :truncate => truncate(edit fs, edit model, edit rng)
    :remove => remove(edit fs, edit model, edit rng)
    :hand_over => return hand_over(edit fs, edit model, edit rng)
    :set_limits => set_limits(edit fs, edit model, any_owner(edit rng), any_limits(edit rng))
    :set_grace => set_grace(edit fs, edit model, edit rng)
    :set_default => set_default(edit fs, edit model, edit rng)
    :set_exempt => set_exempt(edit fs, edit model, edit rng)
    :clear_limits => set_limits(edit fs, edit model, any_owner(edit rng), Limits {})
    :save => model.shelf.push(save(fs, model))
    :restore_earlier => restore_earlier(edit fs, edit model, edit rng)
    :restore_current => restore_current(edit fs, edit model)
    :restart => restart(edit fs, edit model, edit rng)
  }

  :done
}

fn expect_same(fs: FileSystem, model: Model) {
  expect fs.audit().is_empty() and fs.free_blocks() == free_blocks(model.files)
  for (owner, resource) in all_meters() {
    account = fs.ledger.account(owner)
    meter = if resource is :blocks { account.blocks } else { account.files }
    expect meter.used == used(model.files, owner, resource)
    expect meter.limit == model.limit(owner, resource)
    expect meter.deadline == model.policy.deadlines.get((owner, resource))
    expect account.is_exempt == model.policy.exempt.has(owner)
    from_default = if resource is :blocks {
      account.blocks_from_default
    } else {
      account.files_from_default
    }

    expect from_default
      == not (model.has_own_limit(owner, resource) or model.policy.exempt.has(owner))
  }

  expect fs.ledger.accounts().map(((owner, _)) => owner)
    == all_owners().filter(owner => model.is_listed(owner))

  for id, file in model.files {
    expect fs.stat(id)?.owners == file.owners and fs.stat(id)?.blocks == file.blocks()
    var buffer = [u8('?'); max_size]
    size = fs.read(id, 0, edit buffer)
    expect buffer[..size] == file.bytes
  }
}

// Returns the outcomes that came up.
fn run_history(seed: u64, steps: Size, uses_defaults: Bool) -> List<Outcome> {
  var model = Model {}, rng = random.new(seed)
  var fs = FileSystem(disk_blocks, block_size, model.policy.grace)
  List.filled_by(steps, _ => {
    step = any_step(model, edit rng, uses_defaults)
    outcome = take_step(edit fs, edit model, edit rng, step)
    model.update_clocks()
    expect_same(fs, model)
    model.now += (rng.below(4) - 1) * 2s  // The clock sometimes stands still, or goes back.
    outcome
  })
}

test "the file system agrees with the model" (seed: u64) {
  _ = run_history(seed, 120, uses_defaults: false)
}

test "it agrees with defaults and marks too" (seed: u64) {
  _ = run_history(seed, 120, uses_defaults: true)
}

test "a long history agrees too, and meets every kind of refusal" {
  outcomes = run_history(1, 6000, uses_defaults: each(false, true))
  expect outcomes.has(:problem(:disk_full)) and outcomes.has(:problem(:file_too_large))
  for (owner, resource) in all_meters() {
    expect outcomes.has(:refused(Refused { owner, resource, reason: :hard_limit }))
    expect outcomes.has(:refused(Refused { owner, resource, reason: :grace_expired }))
  }
}
