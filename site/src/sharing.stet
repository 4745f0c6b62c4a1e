// Passes a design on through the clipboard, and opens one from a link.
import browser
import router
import widgets/dialog
import widgets/toasts
import ./designer
import ./editing/editor
import ./editing/saving
import ./rules/design

// The design goes after the # of a link, which a browser doesn't send to any server.
const link_prefix = "design="

pub action copy_text(text: Text, what: Text) {
  skip if running

  if await Clipboard.write(text) {
    toasts.show("{what} copied.", kind: :success)
  } else {
    toasts.show("This browser wouldn't copy it.", kind: :error)
  }
}

pub fn copy_link() {
  copy_text("{window.origin}{page_path()}#{link_prefix}{designer.design.to_code()}", "Link")
}

fn page_path() -> Text { router.url.cut('#').0 }

task follow_link {
  restart on router.fragment()

  fragment = router.fragment()
  open_link(fragment.strip_prefix(link_prefix) else return)
}

action open_link(code: Text) {
  queue if running

  // If the link stayed in the address, a reload would open it over any later changes.
  if Href.on_this_site(page_path()) is some(path) { router.replace(path) }
  shared = design.from_code(code) else {
    toasts.show(
      "That link is damaged or incomplete, so it wasn't opened.",
      kind: :error,
      duration: 0s,
    )
    return
  }

  if shared == designer.design { return }
  if saving.has_own_work and not await is_replacement_wanted() { return }
  editor.set_design(shared)
}

fn is_replacement_wanted() -> Bool {
  await dialog.confirm(
    "Open the shared design?",
    detail: "It will replace the one that's saved in this browser.",
    accept: "Open it",
    decline: "Keep mine",
  )
}
