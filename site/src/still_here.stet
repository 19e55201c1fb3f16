// What someone is shown when they're asked "Still here?", and their two answers.
import widgets/dialog
import ../../src/departures
import ../../src/questions

// This is at the top of every screen, and stays there as it scrolls.
pub view StillHere() {
  live asker = Server.questions.mine()

  if @asker is some(some(asked)) {
    <div class="still-here" role="alert">
      <p>
        <strong>"Still here? {asked.name} is asking."</strong>
        "If you don't answer, you may be taken off the board."
      </p>
      <div class="row">
        <button class="primary" on.click={await Server.questions.say_still_here()}>
          "I'm still here"
        </button>
        <button on.click={await say_gone()}>"I've already gone home"</button>
      </div>
    </div>
  }
}

// It asks first, since a slip of the thumb would let others switch things off around them.
pub fn say_gone() {
  detail = "This takes you off the board, and leaves your chores to the others."
  if await dialog.confirm("Have you already gone home?", detail: detail, accept: "Yes, I've gone") {
    await Server.departures.say_gone()
  }
}
