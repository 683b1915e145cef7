import ../rules/refusal { Refusal }
import ../words

pub view RefusalAlert(refusal: Refusal?) {
  if refusal is some(reason) {
    <p class="alert danger" role="alert">{words.refusal(reason)}</p>
  }
}
