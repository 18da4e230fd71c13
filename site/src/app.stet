import widgets/tooltips
import ./projects
import ./session
import ./views/example_form { ExampleDialog }
import ./views/examples_table { ExamplesTable }
import ./views/masthead { Masthead }
import ./views/progress { LatestOutcome, Progress }
import ./views/question { QuestionCard }
import ./views/up_next { UpNext }

view Page() {
  <div class="page">
    <Masthead/>
    <Progress/>
    <main class="workspace">
      <div class="lane">
        // The focus comes here when an answer replaces the button that gave it.
        <div id="question" tabindex="-1">
          if session.current is some(statement) {
            <QuestionCard key={(projects.shown.id, statement)} statement={statement}/>
          }
        </div>
        <LatestOutcome/>
        <UpNext/>
      </div>
      <div class="lane"><ExamplesTable/></div>
    </main>
    <ExampleDialog/>
    <tooltips.Tooltips/>
  </div>
}
