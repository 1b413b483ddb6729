// The screen where trips are reviewed: the queue, and beside it the trip that's open.
import icons { Icon }
import ../desk
import ./trip_list { TripList }
import ./trip_panel { TripPanel }

pub view Review() {
  <div class="review">
    <TripList/>
    if desk.current is some(at) {
      trip = desk.survey.trips[at]
      // Each trip gets its own buttons, so a double click on Accept can't take the next one too.
      <TripPanel key={trip.id} at={at} saved={trip}/>
    } else {
      <EmptyTray/>
    }
  </div>
}

view EmptyTray() {
  <div class="panel blank">
    match desk.tray {
      :waiting => {
        <Icon name={icons.circle_check}/>
        <h2>"The queue is clear"</h2>
        <p>"Every trip has been accepted or sent for a recount."</p>
      }
      :recount => {
        <Icon name={icons.clipboard_list}/>
        <h2>"No recounts are ordered"</h2>
        <p>"Order one when a trip's counts are too far out to repair."</p>
      }
      :accepted => {
        <Icon name={icons.inbox}/>
        <h2>"Nothing is accepted yet"</h2>
        <p>"Trips come here when you accept them, or if they balance as they were counted."</p>
      }
    }
  </div>
}
