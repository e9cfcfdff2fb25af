import icons { Icon }

pub view AskButton() {
  <a class="button primary" href="/ask"><Icon name={icons.plus}/>"Ask a question"</a>
}
