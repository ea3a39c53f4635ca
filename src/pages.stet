// The page that she writes for each dinner. It holds only figures. Your words on it are kept with
// the lines that they came from, so that they can't outlive them.
import json { Json }
import ./bookmarks { Bookmark }
import ./cabin { Cabin, Ml, Place, pouch_size }

pub type Page {
  pub readonly number: Int,
  pub readonly eaten: Ml,
  pub readonly hair: Ml,
  pub readonly sleeve: Ml,
  pub readonly hatch: Ml,
}
  // A page accounts for its whole pouch.
  claim @eaten + @hair + @sleeve + @hatch == pouch_size

pub Page is Json

// A page is numbered by its pouch, and her father's is the first.
pub fn number_for(cabin: Cabin) -> Int { Int(cabin.earlier_pouches) + 1 }

pub fn Page.of(cabin: Cabin) -> Page {
  proved require cabin.drop_count() == 0 and cabin.pouch == 0

  Page {
    number: number_for(cabin),
    eaten: cabin.eaten,
    hair: cabin.hair,
    sleeve: cabin.sleeve,
    hatch: cabin.hatch,
  }
}

pub fn Page.amount_in(self, place: Place) -> Int {
  match place {
    :ines => @eaten
    :hair => @hair
    :sleeve => @sleeve
    :hatch => @hatch
    :pouch | :air | :recycler => 0
  }
}

// Reading out every place on a page finds all 240 ml.
claim every page: Page { Place.all.sum(place => page.amount_in(place)) == 240 }

pub fn find(written: [Page], bookmark: Bookmark) -> Page? {
  match bookmark {
    :latest => written.last()
    :numbered(number) => written.first_where(page => page.number == number)
  }
}

// The numbers of the written pages that the bookmarks name.
pub fn numbers_of(written: [Page], bookmarks: [Bookmark]) -> List<Int> {
  bookmarks.filter_map(bookmark => find(written, bookmark)?.number)
}
