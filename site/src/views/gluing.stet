// The steps for putting the printed pieces on a real ball.
import ../state/printing

pub view GluingSteps() {
  live plan = printing.plan

  <ol class="steps">
    <li><b>"Print"</b>" at 100% on thin A4 or Letter paper, and check the ruler on the sheet."</li>
    if @plan.has_flaps() {
      <li><b>"Cut"</b>" out each strip singly, with its flap and its numbered tag."</li>
      <li>
        <b>"Glue"</b>
        " them round the ball’s middle in number order, snipping off each tag just before."
        " Lay each strip on the flap of the one before, and tuck the last flap under strip 1."
      </li>
    } else {
      <li><b>"Cut"</b>" round the strips. Leave them joined where they touch."</li>
      <li><b>"Wrap"</b>" them round the ball’s middle in number order, and glue them there."</li>
    }
    <li>
      <b>"Smooth"</b>
      if @plan.has_caps {
        " each level end toward its pole,"
      } else if @plan.neck > 0 {
        " the level ends up to the neck and the points down,"
      } else {
        " each point toward its pole,"
      }
      " matching the lines across the seams."
    </li>
    if @plan.has_caps {
      <li>
        <b>"Cap"</b>
        " the poles. Cut out the two discs"
        if @plan.neck > 0 { ", and the neck’s hole in Top" }
        ". Glue Top at the strips’ upper ends and Bottom at their lower, turned so the lines match."
      </li>
    }
    <li>
      <b>"Hang"</b>
      if @plan.neck > 0 {
        " it by its neck."
      } else if @plan.has_caps {
        " it from the middle of the top cap."
      } else {
        " it from where the upper points meet."
      }
    </li>
  </ol>
}
