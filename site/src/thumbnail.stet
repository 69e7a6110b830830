// A small picture of the king doing what an answer says.
import ./key { Sign, Test }
import ./king { King }
import ./motion
import ./pose { Pose }
import ./preferences
import ./rig { String }

table Crop | view_box: Str {
  head     | "-85 185 160 160"
  hands    | "-168 225 336 270"
  legs     | "-125 420 250 220"
  whole    | "-200 195 400 445"
}

table crop_for(test: Test, sign: Sign) -> Crop {
  _                                        | :hangs_true or :sinks => :whole
  _                                        | :hand_low             => :hands
  _                                        | :foot_drags           => :legs
  :left_step or :right_step or :both_knees | _                     => :legs
  :left_wave or :right_wave or :both_hands | _                     => :hands
  _                                        | _                     => :head
}

pub view Thumbnail(test: Test, sign: Sign) {
  live crop = crop_for(test, sign)
  live pose = Pose { test, fault: motion.example_of(test, sign) }

  // A close-up keeps his face, since the back of his head doesn't show where he's looking.
  live is_from_behind = preferences.is_from_behind and @crop != :head

  <svg class="thumbnail" viewBox={@crop.view_box} aria-hidden="true">
    <g transform="scale({preferences.mirror} 1)">
      <King pose={@pose} lit={String.all} is_from_behind={@is_from_behind}/>
    </g>
  </svg>
}
