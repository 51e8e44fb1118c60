// The lists of a person's own debates.
import widgets/relative_time { RelativeTime }
import ../../src/order_paper { Listing }
import ./name { Name }
import ./result { verdict }

pub view DebateList(listings: [Listing], empty: Str) {
  if listings.is_empty() {
    <p class="empty">{empty}</p>
  } else {
    <ul class="list">
      for listing in listings {
        <li>
          <div>
            <a href="/debates/{listing.code}">{listing.motion}</a>
            <small>
              "Speaker: " <Name name={listing.speaker}/> " · "
              <RelativeTime at={listing.proposed_at} is_past={true}/>
            </small>
          </div>
          <Progress listing={listing}/>
        </li>
      }
    </ul>
  }
}

view Progress(listing: Listing) {
  match listing.phase {
    :gathering => <span class="badge">"Taking seats"</span>
    :sitting if listing.is_my_move => <span class="badge warning">"Your move"</span>
    :sitting => <span class="badge">"In flight"</span>
    :abandoned => <span class="badge">"Abandoned"</span>
    :ended => <span class="badge success">{verdict(listing.winners)}</span>
  }
}
