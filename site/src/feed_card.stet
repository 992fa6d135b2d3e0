// Where a parent gets the link that puts their family's matches in their own calendar.
import icons { Icon }
import ../../src/feed
import ./secret_link { SecretLink }

pub view FeedCard(code: Text?) {
  <div class="card stack">
    <h2 class="with-icon"><Icon name={icons.calendar_sync}/>"In your own calendar"</h2>
    if code is some(secret) {
      <p class="muted">
        "In your calendar app, add a calendar by its address, and paste this. Anyone who has the link can see where your children play. Some apps take a day to show a change."
      </p>
      <SecretLink label="Calendar link" path="/calendar/{secret}">
        <button class="ghost" on.click={await Server.feed.stop()}>"Turn off"</button>
      </SecretLink>
    } else {
      <p class="muted">
        "One feed has all of your children's matches, with their rides and clashes."
      </p>
      <div class="row">
        <button on.click={await Server.feed.start()}>"Get a calendar link"</button>
      </div>
    }
  </div>
}
