// Chooses the payments that funding.stet makes, by Hochbaum's pseudoflow, lowest label first.
// Its choices aren't proved, since funding.stet checks them.
//
// Payments link blocks into trees, and only a tree's root has money or a loss left. A tree with
// money is grafted onto a block that it needs, and the money moves on toward the new root. A
// block's label is no more than the steps that its money would take to reach a loss. So once a
// label below all the money has no blocks, nothing more can be paid.
import ./candidates { Candidates, Cursor }
import ./forest { Forest }
import ./funding { Funding }
import ./ground { Ground }

pub fn pay_all(edit funding: Funding) {
  claim funding.is_same_search(old funding)

  var search = Search(funding.ground, funding.balances, funding.reached)
  while search.next_root() is some(root) { search.work_on(root) }

  for at in 0..funding.balances.size {
    parent = search.forest.parent(u32(at)) else continue
    funding.pay(min(at, Int(parent)), max(at, Int(parent)), search.forest.amount(u32(at)))
  }
}

// Blocks are numbered from the bottom up, so the earlier block of a link is the one that pays.
type Search {
  ground: read Ground,
  balances: List<Int>,
  forest: Forest,
  candidates: Candidates,
  cursors: List<Cursor>,
  by_label: List<Label>,
  lowest: Size = 0,
}

// How many blocks have a label, and which of them have money.
data Label { count: Size = 0, roots: List<u32> = [] }

fn Search.new(ground: Ground, balances: [Int], reached: [Bool]) -> Search {
  from ground

  blocks = List.filled_by(reached.size, at => Size(at)).filter(at => reached[at])
  roots = blocks.filter(at => balances[at] > 0).map(at => u32(at))
  Search {
    ground,
    balances,
    forest: Forest(balances.size),
    by_label: [Label { count: blocks.size, roots }],
    candidates: Candidates(ground, blocks),
    cursors: List.filled(balances.size, Cursor()),
  }
}

fn Search.next_root(edit self) -> u32? {
  while (try @by_label.get(@lowest)).roots.is_empty() { @lowest += 1 }
  if @lowest > 0 and @by_label[@lowest - 1].count == 0 { return none }
  @by_label[@lowest].roots.pop()
}

fn Search.add_root(edit self, root: u32) {
  label = @candidates.labels[root]
  @by_label[label].roots.push(root)
  @lowest = min(@lowest, label)
}

// Walks the blocks of a tree that have its root's label, until one needs a block with a lower one.
// Those that don't are raised, each after its children.
fn Search.work_on(edit self, root: u32) {
  label = @candidates.labels[root]
  var at = root
  loop {
    if @find_needed(at) is some(upper) {
      @forest.graft(at, u32(upper))
      return @pass_on(root)
    }

    if @forest.find_child(at, child => @candidates.labels[child] == label) is some(child) {
      at = child
    } else {
      @raise(at)
      at = @forest.parent(at) else return @add_root(root)
    }
  }
}

// The parent's cone has been searched, and the first child's is next if it hasn't been. So most
// waste needs no search of its own.
fn Search.find_needed(edit self, at: u32) -> Size? {
  if @covers(@forest.parent(at), at) or @covers(@forest.first_child(at), at) { return none }
  @candidates.find(at, edit @cursors[at])
}

// A cone that begins inside another that's at least as wide has nothing that the other lacks.
fn Search.covers(self, linked: u32?, at: u32) -> Bool {
  payer = linked else return false
  payer < at and @ground.cone_setbacks[payer] >= @ground.cone_setbacks[at]
}

fn Search.raise(edit self, at: u32) {
  label = @candidates.labels[at]
  if @by_label.size == label + 1 { @by_label.push(Label {}) }
  @by_label[label].count -= 1
  @by_label[label + 1].count += 1
  @candidates.raise(at)
  @cursors[at] = Cursor()
}

// Moves a block's money to its root. Money goes up without limit, but down only as a refund. Where
// that's too little, the link is cut, and the rest of the money stays there.
fn Search.pass_on(edit self, start: u32) {
  var at = start, money = replace(edit @balances[start], 0)
  while @forest.parent(at) is some(parent) {
    paid = @forest.amount(at)
    if parent < at and paid < money {
      @forest.cut(at)
      @balances[at] = money - paid
      @add_root(at)
      if paid == 0 { return }
      money = paid
    } else {
      @forest.add(at, if parent < at { -money } else { money })
    }

    at = parent
  }

  @balances[at] += money
  if 0 < @balances[at] <= money { @add_root(at) }
}
