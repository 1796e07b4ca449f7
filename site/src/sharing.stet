// Copies links for the player to pass on.
import browser
import widgets/toasts

// The clipboard is behind a port, so that a test can have it refuse.
pub port Copier {
  write(text: Str) within forever -> copied | refused
}

pub data BrowserCopier {}

pub BrowserCopier is Copier {
  fn write(self, text: Str) -> Copier.write {
    if await Clipboard.write(text) { :copied } else { :refused }
  }
}

// What's copied is the preface and then the whole link.
pub fn copy_link(to: Href, confirmation: Str, preface: Str = "") {
  link = "{window.location.origin}{window.location.pathname}{to}"
  if await Copier.write(preface + link) is :copied {
    toasts.show(confirmation, kind: :success)
  } else {
    toasts.show("This browser wouldn't copy the link, which is {link}", kind: :error, duration: 0s)
  }
}
