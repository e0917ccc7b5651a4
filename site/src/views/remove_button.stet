import icons { Icon }

pub view RemoveButton(label: Str, on.remove) {
  <button class="ghost icon small" aria-label={label} data-tip="Remove" on.click={on.remove()}>
    <Icon name={icons.x}/>
  </button>
}
