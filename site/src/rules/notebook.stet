// Every parade that someone has made, oldest first. The browser keeps it between visits.
import json { Json }
import ./design { Design }

// A removed parade keeps its page, so that no other is ever given its number.
pub type Notebook { designs: List<Design> = [], removed: Set<Size> = Set() }
  claim every page in @removed { page < @designs.size }
  claim every method { @page_count() >= old @page_count() }
  // Whatever else is done meanwhile, it's still there to be put back.
  claim every method {
    every page in old @removed { @designs.get(page) == (old @designs).get(page) }
  }

pub Notebook is Json

pub fn Notebook.new() -> Notebook { Notebook {} }

// How many numbers have been given out.
pub fn Notebook.page_count(self) -> Size { @designs.size }

pub fn Notebook.get(self, page: Size) -> Design? {
  if @removed.has(page) { none } else { @designs.get(page) }
}

pub data Entry { key page: Size, design: Design }

// The parades that haven't been removed, oldest first.
pub fn Notebook.entries(self) -> List<Entry> {
  claim every entry in result { @get(entry.page) == entry.design }
  claim every page in 0..@page_count() {
    @get(page) is none or any entry in result { entry.page == page }
  }

  List
    .filled_by(@designs.size, page => Entry { page, design: @designs[page] })
    .filter(entry => not @removed.has(entry.page))
}

// Returns the design's page.
pub fn Notebook.add(edit self, made: Design) -> Size {
  claim result == old @page_count() and @page_count() == result + 1 and @get(result) == made
  claim every other: Size { other == result or @get(other) == (old self).get(other) }

  @designs.push(made)
  @designs.size - 1
}

// If another tab has written on the page since, or removed it, this starts a new one.
pub fn Notebook.revise(edit self, page: Size, before: Design, after: Design) -> Size {
  claim @get(result) == after
  claim result == if old @get(page) == before { page } else { old @page_count() }
  claim if old @get(page) == before { @page_count() == old @page_count() }
  claim every other: Size { other == result or @get(other) == (old self).get(other) }

  if @get(page) != before { return @add(after) }
  @designs[page] = after
  page
}

// Returns a page that has this design: the one that it was copied from, if that's listed and
// unchanged, or else a new one.
pub fn Notebook.recall(edit self, page: Size, copied: Design) -> Size {
  claim @get(result) == copied
  claim result == if old @get(page) == copied { page } else { old @page_count() }
  claim @page_count() == old @page_count() + if old @get(page) == copied { 0 } else { 1 }

  // No parade is altered or removed, and no removed one comes back.
  claim every other in 0..old @page_count() { @get(other) == (old self).get(other) }

  if @get(page) == copied { page } else { @add(copied) }
}

// Returns what was on the page.
pub fn Notebook.remove(edit self, page: Size) -> Design? {
  claim result == old @get(page) and @get(page) is none and @designs == old @designs
  claim every other: Size { other == page or @get(other) == (old self).get(other) }

  taken = try @get(page)
  @removed.add(page)
  taken
}

// Returns the design's page. That's a new one only if its own has since been written on, or lost
// with the browser's storage.
pub fn Notebook.put_back(edit self, page: Size, taken: Design) -> Size {
  claim @get(result) == taken
  claim result == if (old @designs).get(page) == taken { page } else { old @page_count() }
  claim every other: Size {
    @get(other) == (old self).get(other) or (other == result and (old self).get(other) is none)
  }

  if @designs.get(page) != taken { return @add(taken) }
  _ = @removed.swap_remove(page)
  page
}
