// Where the chief adds a defect to the guide.
import router
import ../../share/grades { Grade }
import ../../src/account
import ../../src/defects
import ./layout { Field, Shell }

view NewDefectScreen() at "/defects/new" in Shell {
  live me = await Server.account.me()

  <title>"Add a defect"</title>
  <header>
    <hgroup>
      <h1>"Add a defect"</h1>
      <p>"Describe each grade so that a colleague could apply it without asking you."</p>
    </hgroup>
  </header>
  if @me.is_chief {
    <NewDefectForm/>
  } else {
    <p class="alert">"Only the chief inspector can change the guide."</p>
  }
}

view NewDefectForm() {
  <form
    class="full-width"
    on.submit={
      id = await Server.defects.add(form)
      router.push("/defects/{id}")
    }
  >
    <div class="columns">
      <Field label="Name" name="name" placeholder="Cracks in masonry" required autocomplete="off"/>
      <Field label="Grades needed on each example" name="panel" type="number" value="3" required/>
    </div>
    <div class="wording">
      for grade in Grade.all {
        <div class="grade-{grade.name}">
          <label>{grade.label} <textarea name={grade.name} required></textarea></label>
        </div>
      }
    </div>
    <footer>
      <button type="button" on.click={router.push("/")}>"Cancel"</button>
      <button class="primary">"Add to the guide"</button>
    </footer>
  </form>
}
