import random

// Counts the nodes below a link, and checks that they're where their ids say they should be.
fn Tree.checked_size(self, link: Link, prefix: u32, free_digits: Int) -> Int {
  match link {
    :empty => 0
    :leaf(index) => {
      expect Int(@leaves[index].id) >> (4 * free_digits) == Int(prefix) >> (4 * free_digits)
      1
    }
    :branch(index, position) => {
      branch = @branches[index]
      expect position == branch.position and position < free_digits
      expect Int(branch.prefix) >> (4 * free_digits) == Int(prefix) >> (4 * free_digits)
      expect branch.children.count(child => child is not :empty) >= 2
      var size = 1
      for digit, child in branch.children {
        high = (Int(branch.prefix) >> (4 * position + 4)) * 16 + digit
        size += @checked_size(child, u32(high << (4 * position)), position)
      }

      size
    }
  }
}

fn expect_same(tree: Tree<Int>, model: Map<u32, Int>) {
  expect tree.checked_size(tree.root, 0, 8) == tree.leaves.size + tree.branches.size
  expect model.all((id, value) => tree.get(id) == value)
  expect tree.sorted().map(leaf => leaf.id) == model.keys().sorted()
}

// Each bit of `pick` becomes a digit, so ids often meet, and they part at every position.
fn spread(pick: u8) -> u32 {
  var id = u32(0)
  for position in 0..8 {
    if (pick >> position) & 1 == 1 { id |= u32(0xf) << (4 * position) }
  }

  id
}

type Step = put(u8, Int) | put_any(u32, Int) | remove(u8) | remove_oldest

test "a tree behaves like a Map" (steps: List<Step>) {
  var tree = Tree<Int>.new(), model = Map<u32, Int>()
  for step in steps {
    id = match step {
      :put(pick, _) | :remove(pick) => spread(pick)
      :put_any(any_id, _) => any_id
      :remove_oldest => model.keys().first() else 0
    }

    expect tree.get(id) == model.get(id)
    match step {
      :put(_, value) | :put_any(_, value) => {
        tree.put(id, value)
        model[id] = value
      }
      :remove(_) | :remove_oldest => {
        tree.remove(id)
        _ = model.swap_remove(id)
        expect tree.get(id) is none
      }
    }

    expect_same(tree, model)
  }
}

test "a tree of full depth is filled and emptied in any order, and leaves nothing behind" {
  var rng = random.new(each(1, 2, 3))
  var ids = List.filled_by(256, pick => spread(u8(pick))) + List.filled_by(14, n => u32(n + 1))
  var tree = Tree<Int>.new(), model = Map<u32, Int>()
  rng.shuffle(edit ids)
  for value, id in ids {
    tree.put(id, value)
    model[id] = value
  }

  rng.shuffle(edit ids)
  for id in ids {
    expect_same(tree, model)
    tree.remove(id)
    _ = model.swap_remove(id)
  }

  expect tree.root is :empty and tree.leaves.is_empty() and tree.branches.is_empty()
}

test "consecutive ids share their branches" {
  var tree = Tree<Int>.new()
  for id in 0x1000..0x2000 { tree.put(u32(id), id) }
  expect tree.branches.size == 256 + 16 + 1
}
