// A link to this site that's meant to be copied, and not followed.
import browser
import widgets/toasts

// `children` are further buttons.
pub view SecretLink(label: Str, path: Str, children: view()) {
  var origin = ""
  live address = "{@origin}{path}"

  task find_origin { @origin = window.origin }

  <div class="row secret-link">
    <input aria-label={label} value={@address} readonly data-never-store=""/>
    <button
      aria-label="Copy: {label}"
      on.click={
        if await Clipboard.write(@address) {
          toasts.show("The link has been copied.", kind: :success)
        } else {
          toasts.show(
            "Your browser wouldn't copy it. Select the link and copy it yourself.",
            kind: :warning,
          )
        }
      }
    >
      "Copy"
    </button>
    children()
  </div>
}
