// What the host wrote down, and the form that corrects it.
import editing { Draft }
import icons { Icon }
import ../../share/complaints { Complaint, Problem }
import ../../src/evenings
import ./parts { Field, FormButtons, FormDialog }

pub view ComplaintCard(id: Text, complaint: Complaint, may_correct: Bool) {
  var is_correcting = false

  <article class="card stack" id="complaint">
    <div class="row">
      <h2>{complaint.problem.label}</h2>
      if may_correct {
        <button class="ghost small end" on.click={@is_correcting = true}>
          <Icon name={icons.pencil}/>"Correct"
        </button>
      }
    </div>
    <p class="story">{complaint.story}</p>
  </article>
  if @is_correcting {
    <CorrectionDialog id={id} complaint={complaint} on.close={@is_correcting = false}/>
  }
}

view CorrectionDialog(id: Text, complaint: Complaint, on.close) {
  var draft = Draft.of(complaint)

  <FormDialog title="Correct the entry" on.close={on.close()}>
    <form
      edits={edit @draft}
      key={id}
      on.submit={
        await Server.evenings.correct(id, form)
        on.close()
      }
    >
      <div class="pair">
        <Field label="Evening" type="date" value={edit @draft.day} required/>
        <Field label="Table (if known)" inputmode="numeric" value={edit @draft.table_number}/>
      </div>
      <label>
        "What went wrong?"
        <select value={edit @draft.problem}>
          for problem in Problem.all { <option value={problem.name}>{problem.label}</option> }
        </select>
      </label>
      <label>"What happened" <textarea value={edit @draft.story} required></textarea></label>
      <FormButtons submit="Save" on.cancel={on.close()}/>
    </form>
  </FormDialog>
}
