// The circular chain. Each link stands for one chunk's length of the first phrase, and says which
// chunk is heard there.

import ./pool { Id }

data Link { previous: Id = 0, next: Id = 0, chunk: Id = 0 }

pub type Chain { links: List<Link> }

pub fn Chain.new(size: Size) -> Chain { Chain { links: List.filled(size, Link {}) } }

pub fn Chain.next(self, link: Id) -> Id { @links[link].next }
pub fn Chain.previous(self, link: Id) -> Id { @links[link].previous }
pub fn Chain.chunk(self, link: Id) -> Id { @links[link].chunk }

// Puts a new link after another, or if there's none, makes it a circle by itself.
pub fn Chain.insert(edit self, link: Id, after: Id?, chunk: Id) {
  @links[link] = Link { previous: link, next: link, chunk }
  previous = after else return
  @join(link, @next(previous))
  @join(previous, link)
}

fn Chain.join(edit self, first: Id, second: Id) {
  @links[first].next = second
  @links[second].previous = first
}
