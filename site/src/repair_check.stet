// How to tell that a repair has worked, before he goes back on.
import ./key
import ./rig { Fault }
import ./thumbnail { Thumbnail }

pub view RepairCheck(test: key.Test, suspects: [Fault]) {
  <div class="repair-check">
    <h3 class="legend">"Before he goes back on"</h3>
    <p>"{key.instruction(test)} {key.question(test)}"</p>
    <div class="outcomes">
      for sign in key.signs_of(test, suspects) {
        <Outcome title="Still wrong" test={test} sign={sign}/>
      }
      <Outcome title="Mended" test={test} sign={key.sound_sign(test)}/>
    </div>
  </div>
}

view Outcome(title: Str, test: key.Test, sign: key.Sign) {
  <div class="outcome">
    <Thumbnail test={test} sign={sign}/>
    <p><span class="legend">"{title}: "</span>{sign.label}</p>
  </div>
}
