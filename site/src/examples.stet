// The menus of ready-made terms and stories.
import icons { Icon }
import widgets/menus { Menu, MenuItem }
import ./designer
import ./editing/editor
import ./rules/examples { Tale, Template }

fn use_template(template: Template) { editor.set_terms(template.applied_to(designer.terms)) }

fn use_tale(tale: Tale) { editor.set_story(tale.story_for(designer.history.plan)) }

pub view TemplateMenu() {
  <Menu class="ghost">
    view label() { "Common terms" <Icon name={icons.chevron_down}/> }
    for template in Template.all {
      <MenuItem aria-label={template.title} on.click={use_template(template)}>
        <span class="two-lines">{template.title}<small>{template.detail}</small></span>
      </MenuItem>
    }
  </Menu>
}

pub view TaleMenu() {
  <Menu class="ghost">
    view label() { "Sample stories" <Icon name={icons.chevron_down}/> }
    for tale in Tale.all {
      <MenuItem on.click={use_tale(tale)}>{tale.title}</MenuItem>
    }
  </Menu>
}
