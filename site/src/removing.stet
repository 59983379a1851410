// The button that removes a table's row, and the question that comes first.
import icons { Icon }
import widgets/dialog

pub view RemoveButton(described: Str, on.press) {
  <button class="ghost icon small" aria-label="Remove {described}" on.click={on.press()}>
    <Icon name={icons.trash_2}/>
  </button>
}

pub fn confirm_removal(described: Str, effect: Str) -> Bool {
  await dialog.confirm(
    "Remove {described}?",
    detail: effect,
    accept: "Remove it",
    is_destructive: true,
  )
}
