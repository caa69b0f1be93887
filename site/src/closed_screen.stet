// What someone sees once they've closed their account.
import ./layout { Doorway }

view ClosedScreen() at "/closed" in Doorway {
  <title>"Your account is closed"</title>
  <h1>"Your account is closed"</h1>
  <p>"No password or mailed link will get into it again."</p>
}
