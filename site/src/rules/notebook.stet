// Every parade that someone has made, oldest first. The browser keeps it between visits.
import json { Json }
import ./design { Design }

pub type Notebook { pub readonly designs: List<Design> = [] }
pub Notebook is Json

pub fn Notebook.new() -> Notebook { Notebook {} }

// Returns the design's page.
pub fn Notebook.add(edit self, made: Design) -> Size {
  claim @designs == old @designs + [made] and result == old @designs.size

  @designs.push(made)
  @designs.size - 1
}

// If another tab has written on the page since, this starts a new one, so that both are kept.
pub fn Notebook.revise(edit self, page: Size, before: Design, after: Design) -> Size {
  claim @designs.get(result) == after
  claim if (old @designs).get(page) == before { @designs.size == old @designs.size }
  claim every other, kept in old @designs {
    @designs.get(other) == kept or (other == page and kept == before)
  }

  if @designs.get(page) != before { return @add(after) }
  @designs[page] = after
  page
}
