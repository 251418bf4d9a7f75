// A button that asks before it does anything.
import widgets/dialog

pub data Question { title: Text, detail: Text = "", accept: Text, is_destructive: Bool = false }

pub view AskingButton(question: Question, on.accept, children: view(), ...button) {
  var is_asking = false

  // A task ends with its view, so the question goes if the page catches up.
  task await_answer {
    run while @is_asking

    is_accepted = await dialog.confirm(
      question.title,
      detail: question.detail,
      accept: question.accept,
      is_destructive: question.is_destructive,
    )

    if is_accepted { on.accept() }
    @is_asking = false
  }

  <button ... on.click={@is_asking = true}>children()</button>
}
