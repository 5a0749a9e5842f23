// The button and the form with which a fill is made.
import icons { Icon }
import ../drawing/words { proposal_text }
import ../rules/fill { FillForm }
import ../state/commands
import ../state/filler
import ../state/tools

pub view FillButton() {
  fn toggle() {
    tools.toggle(:filler)
    if tools.in_hand is none { return }

    // A phone's keyboard would cover the marks.
    if Window.matches_media("(pointer: coarse)") {
      Window.scroll_into_view("fill-tool")
    } else {
      Window.focus("fill-from")
    }
  }

  <button
    id="fill-in"
    class="small"
    aria-pressed={tools.in_hand == :filler}
    data-tip="Join two errors of a faint scratch"
    on.click={toggle()}
  >
    <Icon name={icons.spline}/>"Fill in"
  </button>
}

pub view FillTool() {
  live fits = filler.proposal is some(:fits(_, _))

  fn cancel() {
    tools.put_down()
    Window.focus("fill-in")
  }

  <form
    id="fill-tool"
    aria-label="Fill in"
    on.submit={if commands.confirm_fill() { Window.focus("fill-in") }}
    on.keydown.escape={
      event.stop_propagation()
      cancel()
    }
  >
    <div class="choices">
      <label>
        "From"
        <input
          id="fill-from"
          inputmode="numeric"
          autocomplete="off"
          value={filler.draft.from}
          on.input={filler.type_from(value)}
        />
      </label>
      <label>
        "To"
        <input
          inputmode="numeric"
          autocomplete="off"
          value={filler.draft.to}
          on.input={filler.type_to(value)}
        />
      </label>
      <div class="segmented" role="group" aria-label="Form">
        for form in FillForm.all {
          <button
            type="button"
            class="small"
            aria-pressed={filler.draft.form == form}
            on.click={filler.set_form(form)}
          >
            {form.label}
          </button>
        }
      </div>
    </div>
    <div class="outcome">
      <p
        id="proposal"
        role="status"
        class.danger={filler.has_typo or (filler.proposal is not none and not @fits)}
      >
        if filler.proposal is some(proposal) {
          {proposal_text(proposal)}
        } else if filler.has_typo {
          "Each end has to be a sector's number."
        } else if filler.from is none and filler.to is none {
          "Click two marks on the platter, or type their numbers."
        } else {
          "Click the other end, or type its number."
        }
      </p>
      <button type="button" class="small" on.click={cancel()}>"Cancel"</button>
      <button class="primary small" disabled={not @fits}>"Add the fill"</button>
    </div>
  </form>
}
