// The list's fills, in the order made.
import icons { Icon }
import ../drawing/words { fill_name, misfit_reason }
import ../state/drive

pub view Fills() {
  if not drive.survey.fills.is_empty() {
    <section id="fills" class="panel" aria-labelledby="fills-title" tabindex="-1">
      <h2 id="fills-title">"Fills"</h2>
      <ul class="list">
        for index, fill in drive.survey.fills key fill_name(fill) {
          <li>
            <div>
              <span>{fill_name(fill)}</span>
              if drive.survey.filling.misfits[index] is some(misfit) {
                " " <span class="badge warning">"Doesn't fit"</span>
                <small>{misfit_reason(misfit)}</small>
              }
            </div>
            <button
              class="ghost icon small"
              aria-label="Remove {fill_name(fill)}"
              on.click={drive.remove_fill(fill)}
            >
              <Icon name={icons.trash_2}/>
            </button>
          </li>
        }
      </ul>
    </section>
  }
}
