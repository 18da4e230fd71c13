import ../rules/wording { doubt_warning }

// `names` are those of the examples that have a cell in doubt.
pub view Doubts(names: [Text]) {
  if not names.is_empty() {
    <p class="alert warning doubts" role="status">{doubt_warning(names)}</p>
  }
}
