import test_tabs { open_tab }

data RefusingCopier {}

RefusingCopier is Copier {
  fn write(self, _text: Text) -> Copier.write { :refused }
}

with test_tabs, Copier = RefusingCopier {}

test "a link that the browser won't copy is within the keyboard's reach" {
  tab = open_tab("/#major.ABCDEFG.2j3j")
  tab.press_in("Share", "enter")
  expect tab.value("Link to this duet") == "https://page.test/#major.ABCDEFG.2j3j"
  expect tab.is_focused("Link to this duet")
  tab.press("escape")
  expect tab.is_focused("Share")
}
