// The page's way to the clipboard. It's a port so that tests can have the browser refuse.

pub port Copier {
  write(text: Text) within 1m -> copied | refused
}

pub data WebCopier {}

pub WebCopier is Copier {
  fn write(self, text: Text) -> Copier.write {
    if await Clipboard.write(text) { :copied } else { :refused }
  }
}
