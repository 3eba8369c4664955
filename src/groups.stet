// Groups of numbered items, which can be joined and then parted again in reverse order. This is
// union-find, but the graph library's can't undo a join or list a group's members.

// A group that has any marked items has one as its root, and `next` links them in a ring.
data Item { parent: Size, size: Int, is_marked: Bool, next: Size }

// `joined` has each item that stopped being a root, in order.
pub type Groups { items: List<Item>, joined: List<Size> = [] }

// Each item starts in a group of its own.
pub fn Groups.new(is_marked: [Bool]) -> Groups {
  Groups {
    items: List.filled_by(is_marked.size, i => Item {
      parent: i,
      size: 1,
      is_marked: is_marked[i],
      next: i,
    }),
  }
}

fn Groups.root(self, item: Size) -> Size {
  var at = item
  while @items[at].parent != at { at = @items[at].parent }
  at
}

pub fn Groups.are_together(self, a: Size, b: Size) -> Bool { @root(a) == @root(b) }

// Whether any marked item in this one's group passes the test.
pub fn Groups.any_marked_with(self, item: Size, passes: fn(Size) -> Bool) -> Bool {
  root = @root(item)
  if not @items[root].is_marked { return false }
  var at = root
  while not passes(at) {
    at = @items[at].next
    if at == root { return false }
  }

  true
}

pub fn Groups.join(edit self, a: Size, b: Size) {
  var root = @root(a), child = @root(b)
  if root == child { return }
  if (@items[root].is_marked, @items[root].size) < (@items[child].is_marked, @items[child].size) {
    swap(edit root, edit child)
  }

  @items[child].parent = root
  @items[root].size += @items[child].size
  @splice_rings(root, child)
  @joined.push(child)
}

pub fn Groups.checkpoint(self) -> Size { @joined.size }

pub fn Groups.undo_to(edit self, checkpoint: Size) {
  while @joined.size > checkpoint and @joined.pop() is some(child) {
    root = @items[child].parent
    @items[child].parent = child
    @items[root].size -= @items[child].size
    @splice_rings(root, child)
  }
}

// This makes two rings into one, and doing it again parts them.
fn Groups.splice_rings(edit self, root: Size, child: Size) {
  if not @items[child].is_marked { return }
  after_root = @items[root].next
  @items[root].next = @items[child].next
  @items[child].next = after_root
}
