// What a call's card and a reminder's have in common, since a manager takes either before dialing.
import icons { Icon }
import widgets/dialog
import ../../share/phones

pub view DialHeading(title: Str, phone: Text) {
  <div class="row">
    <h2>{title}</h2>
    <a class="button end" id="dial" href={phones.dial_link(phone)}>
      <Icon name={icons.phone}/>{phone}
    </a>
  </div>
}

// `warning` says what the colleague may already have done.
pub view TakeOverButton(caller: Text, warning: Str, on.confirm) {
  <div>
    <button
      on.click={
        if await dialog.confirm(
          "Take over from {caller}?",
          detail: "Check with {caller} first. {warning}",
          accept: "Take it over",
        ) {
          await on.confirm()
        }
      }
    >
      "Take over"
    </button>
  </div>
}

// The handler is told whether the guest was tried. Any children go between the two buttons.
pub view PutBackButtons(on.put_back: Bool, children: view()) {
  <button on.click={await on.put_back(true)}>"No answer"</button>
  children()
  <button class="ghost" on.click={await on.put_back(false)}>"Put it back"</button>
}
