// Where a table is pasted, or loaded from a file. The children are its hint.
import uploads

// After a file is chosen, `on.load` is given what was wrong with it, if anything.
pub view TableField(edit text: Text, sample: Str, on.load: Text?, children: view()) {
  action load(file: File) {
    restart if running

    loaded = await Files.read_text(file)
    if loaded is some(contents) { @text = contents }
    await on.load(if loaded is none { "That file isn't UTF-8 text." } else { none })
  }

  <div class="stack table-field">
    <label>
      "Table"
      <textarea rows="6" spellcheck="false" placeholder={sample} value={edit @text}></textarea>
    </label>
    <small class="muted">children()</small>
    <uploads.FileButton
      accept=".csv,.tsv,.txt"
      multiple={false}
      on.files={for file in value { load(file) }}
    >
      "Load a CSV file"
    </uploads.FileButton>
  </div>
}
