// The buttons that act on the whole design.
import icons { Icon }
import ./editing/editor
import ./examples { TaleMenu, TemplateMenu }
import ./sharing

pub view Toolbar() {
  <div class="row toolbar">
    <TemplateMenu/>
    <TaleMenu/>
    <button
      class="ghost icon"
      aria-label="Undo"
      data-tip="Undo"
      disabled={not editor.can_undo}
      on.click={editor.undo_step()}
    >
      <Icon name={icons.undo_2}/>
    </button>
    <button
      class="ghost icon"
      aria-label="Redo"
      data-tip="Redo"
      disabled={not editor.can_redo}
      on.click={editor.redo_step()}
    >
      <Icon name={icons.redo_2}/>
    </button>
    <button
      class="ghost icon wide-only"
      aria-label="Print"
      data-tip="Print"
      on.click={Window.print()}
    >
      <Icon name={icons.printer}/>
    </button>
    <button class="primary" aria-label="Copy link" on.click={sharing.copy_link()}>
      <Icon name={icons.link}/>
      <span class="wide-only">"Copy link"</span>
    </button>
  </div>
}
