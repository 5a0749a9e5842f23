// The drive's totals, and whether it has spares enough.
import ../rules/filling { misfit_sentence }
import ../rules/kind { Kind }
import ../rules/list_notes { unread_sentence }
import ../state/drive

pub view Summary() {
  live survey = drive.survey

  <section id="found" aria-label="Found">
    <p class="total">
      <strong>{@survey.errors.size().with_commas()}</strong>
      if @survey.errors.size() == 1 { " bad sector" } else { " bad sectors" }
    </p>
    if @survey.filling.filled.size > 0 {
      <p id="filled" class="kind-filled">
        {@survey.filling.filled.size.with_noun("filled sector")}
      </p>
    }
    <ul class="kinds">
      for kind in Kind.all {
        count = @survey.count_of(kind)
        <li class="kind-{kind.name}">
          <strong>{count.with_commas()}</strong>
          " {if count == 1 { kind.singular } else { kind.plural }}"
        </li>
      }
    </ul>
  </section>
  <Spares/>
}

view Spares() {
  live survey = drive.survey
  live pool = @survey.settings.spare_pool
  live used = min(F64(@survey.spare_count) / F64(max(@pool, 1)), 1.0)

  <section id="spares" aria-label="Spares">
    <dl class="ledger">
      <div>
        <dt>"Defects' spares, added up"</dt>
        <dd>{(@survey.spare_count + @survey.overlap()).with_commas()}</dd>
      </div>
      <div><dt>"Less overlapping margins"</dt><dd>{@survey.overlap().with_commas()}</dd></div>
      <div class="sum"><dt>"Spares needed"</dt><dd>{@survey.spare_count.with_commas()}</dd></div>
    </dl>
    <div class="gauge" class.over={@survey.spare_count > @pool}>
      <div style.width="{(@used * 100.0).round_to(1)}%"></div>
    </div>
    <div class="outcome" role="status">
      <p id="verdict">
        match @survey.verdict() {
          :passes(left) => {
            <span class="badge success">"Pass"</span>
            " {left.with_commas()} of {@pool.with_commas()} left"
          }
          :too_few_spares(missing) => {
            <span class="badge danger">"Fail"</span>
            " {missing.with_commas()} over its {@pool.with_commas()}"
          }
          :wrong_layout => {
            <span class="badge warning">"Check the layout"</span>
            " It has no place for {@survey.strays.with_noun("error", "errors")} in the list."
          }
          :incomplete_list => <span class="badge warning">"Check the list"</span>
          :unfit_fills => <span class="badge warning">"Check the fills"</span>
        }
      </p>
      if @survey.unread_lines > 0 { <p id="unread">{unread_sentence(@survey.unread_lines)}</p> }
      if @survey.misfit_count() > 0 {
        <p id="misfits">{misfit_sentence(@survey.misfit_count())}</p>
      }
    </div>
  </section>
}
