// What the printed papers share: their controls, their title and the lines to sign on.
import icons { Icon }
import ../state
import ./term { Heading, Term }

// `shrinkage` goes in the title block, if it's given.
pub view Paper(title: Heading, shrinkage: Text? = none, can_print: Bool = true, children: view()) {
  live setup = state.setup

  <div class="row controls">
    <label>
      <input
        type="checkbox"
        role="switch"
        checked={term.shows_chinese}
        on.change={term.show_chinese(checked)}
      />
      "Add Chinese headings"
    </label>
    <button class="primary end" disabled={not can_print} on.click={Window.print()}>
      <Icon name={icons.printer}/>"Print"
    </button>
  </div>
  <article class="paper light">
    <h1><Term heading={title}/></h1>
    <dl class="title-block">
      <div><dt><Term heading={:mold}/></dt><dd>{@setup.mold}</dd></div>
      <div><dt><Term heading={:part}/></dt><dd>{@setup.part}</dd></div>
      <div><dt><Term heading={:material}/></dt><dd>{@setup.material}</dd></div>
      <div><dt><Term heading={:trial}/></dt><dd>"T{@setup.round}"</dd></div>
      if shrinkage is some(text) {
        <div><dt><Term heading={:shrinkage}/></dt><dd>{text}</dd></div>
      }
    </dl>
    children()
  </article>
}

pub view Signatures(headings: [Heading]) {
  <div class="signatures">
    for heading in headings { <span><Term heading={heading}/></span> }
  </div>
}
