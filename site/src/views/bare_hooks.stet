import ../rules/lifting { Hook }

pub view BareHooks(hooks: [Hook]) {
  for hook in hooks {
    <p class="warning">"{hook.label} has none of this stage's steel under it."</p>
  }
}
