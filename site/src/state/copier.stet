// The clipboard, behind a port of our own, so that a test can have the browser refuse.

pub port Copier {
  copy_text(text: Str) within forever -> copied | refused
}

pub data BrowserCopier {}

pub BrowserCopier is Copier {
  fn copy_text(self, text: Str) -> Copier.copy_text {
    if await Clipboard.write(text) { :copied } else { :refused }
  }
}
