import icons { Icon }

pub view RemoveButton(label: Str, on.remove) {
  // The next row moves up under the pointer, so a double click would remove that too.
  <button
    class="ghost icon small"
    aria-label={label}
    data-tip="Remove"
    on.click={if event.click_count <= 1 { on.remove() }}
  >
    <Icon name={icons.x}/>
  </button>
}
