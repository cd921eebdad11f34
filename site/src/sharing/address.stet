// The page's own address, which may end in a song's link.
import router

pub fn without_link() -> Text { router.url.cut('#').0 }

// A link that outlived its song would be opened again by a reload, in place of the newer one.
pub fn drop_link() {
  if router.fragment().is_empty() { return }
  if Href.on_this_site(without_link()) is some(page) { router.replace(page) }
}
