// A figure, known or not, and the sheet that opens to show its arithmetic.
import icons { Icon }
import widgets/dialog
import ../rules/units
import ../workings/working { Working }

// The open working, with the name of the candidate or batch that it's about.
var opened: (Text, Working)? = none

pub fn show_working(subject: Str, take shown: Working) { @opened = (subject, shown) }

fn close_working() { @opened = none }

pub view Known(text: Text?) {
  if text is some(known) { {known} } else { <span class="unknown">{units.unknown}</span> }
}

pub view Figure(text: Text?, ...button) {
  <button type="button" class="plain figure" aria-haspopup="dialog" ...>
    <Known text={text}/>
  </button>
}

pub view WorkingSheet() {
  (subject, shown) = @opened else return

  <dialog.Sheet
    side={:right}
    class="working"
    aria-label="{shown.title} for {subject}"
    on.close={close_working()}
  >
    <header>
      <hgroup><h2>{shown.title}</h2><p>{subject}</p></hgroup>
      <button class="ghost icon" aria-label="Close" on.click={close_working()}>
        <Icon name={icons.x}/>
      </button>
    </header>
    <p class="answer"><Known text={shown.answer}/></p>
    <p class="muted">{shown.method}</p>
    <ol>
      for at, step in shown.steps key at {
        <li>
          <small>{step.label}</small>
          <p class="step"><span>"{step.sum} "</span><b>"= " <Known text={step.result}/></b></p>
        </li>
      }
    </ol>
  </dialog.Sheet>
}
