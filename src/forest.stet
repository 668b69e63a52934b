// The trees of blocks that pseudoflow.stet cuts and joins. Each link carries an amount of money.

pub type Forest { members: List<Member> }

// `amount` is on the link to the parent. A block's children are in a ring, which `child` enters.
data Member {
  parent: u32? = none,
  amount: Int = 0,
  child: u32? = none,
  next: u32 = 0,
  previous: u32 = 0,
}

// Each block starts as a tree by itself.
pub fn Forest.new(count: Size) -> Forest { Forest { members: List.filled(count, Member {}) } }

pub fn Forest.parent(self, block: u32) -> u32? { @members[block].parent }

// Returns the child that `find_child` would try first.
pub fn Forest.first_child(self, block: u32) -> u32? { @members[block].child }

pub fn Forest.amount(self, block: u32) -> Int { @members[block].amount }

pub fn Forest.add(edit self, block: u32, more: Int) { @members[block].amount += more }

// Each search starts where the last one stopped, since a rich block can have 100,000 children.
pub fn Forest.find_child(edit self, parent: u32, is_wanted: fn(u32) -> Bool) -> u32? {
  first = try @members[parent].child
  var child = first
  while not is_wanted(child) {
    child = @members[child].next
    if child == first { return none }
  }

  @members[parent].child = child
  child
}

// Makes `block` the root of its tree, and then a child of `parent`, by a link with no money.
pub fn Forest.graft(edit self, block: u32, parent: u32) {
  var child = block, new_parent = parent, amount = 0
  loop {
    was = @members[child]
    @cut(child)
    @link(child, new_parent, amount)
    (child, new_parent, amount) = (was.parent else return, child, was.amount)
  }
}

// Makes `block` a root, if it isn't one.
pub fn Forest.cut(edit self, block: u32) {
  parent = @members[block].parent.take() else return
  Member { next, previous, .. } = @members[block]
  @members[previous].next = next
  @members[next].previous = previous
  if @members[parent].child == block {
    @members[parent].child = if next == block { none } else { next }
  }
}

fn Forest.link(edit self, root: u32, parent: u32, amount: Int) {
  next = replace(edit @members[parent].child, root) else root
  previous = if next == root { root } else { @members[next].previous }
  @members[root] = Member { ..@members[root], parent, amount, next, previous }
  @members[previous].next = root
  @members[next].previous = root
}
