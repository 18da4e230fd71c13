import ./session
import ./views/example_form { ExampleDialog }
import ./views/examples_table { ExamplesTable }
import ./views/progress { LatestOutcome, Progress }
import ./views/question { QuestionCard }

view Page() {
  <div class="page">
    <header class="masthead">
      <h1>"True " <i>"or"</i> " Give a Counterexample"</h1>
    </header>
    <Progress/>
    <main class="workspace">
      <div class="lane">
        if session.current is some(statement) {
          <QuestionCard key={statement} statement={statement}/>
        }
        <LatestOutcome/>
      </div>
      <div class="lane"><ExamplesTable/></div>
    </main>
    <ExampleDialog/>
  </div>
}
