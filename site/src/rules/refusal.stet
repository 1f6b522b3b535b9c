// Why a change to the town can be refused, and what the page then says.
import ./limits { max_lines, max_links, max_places, max_riding, max_stops, max_wait }
import ./link { Mode }

pub type Refusal =
  | too_many_places
  | too_many_links
  | out_of_ink
  | same_place
  | unknown_place
  | twin_boots
  | twin_link(Mode)
  | too_many_lines
  | name_taken
  | too_few_stops
  | too_many_stops
  | repeated_stop
  | too_long
  | bad_name
  | no_minutes
  | bad_wait
  | bad_hop(at: Int)

pub table explain(refusal: Refusal) -> Text {
  :too_many_places => "A map has room for {max_places} places. Remove one first."
  :too_many_links  => "A map has room for {max_links} links. Remove one first."
  :out_of_ink      => "You're out of ink. Erase some scenery first."
  :same_place      => "Choose two different places."
  :unknown_place   => "That place is no longer on the map."
  :twin_boots      => "Those two places already have a pair of boots."
  :twin_link(mode) => "Those two places already have a {mode.name} link. Change that one instead."
  :too_many_lines  => "A map has room for {max_lines} lines. Remove one first."
  :name_taken      => "Another line already has that name."
  :too_few_stops   => "A line needs at least 2 stops."
  :too_many_stops  => "A line has room for {max_stops} stops. Remove one first."
  :repeated_stop   => "Each stop has to be a different place."
  :too_long        => "The hops can take {max_riding} minutes in all, at most."
  :bad_name        => "Give it a name of 1 to 28 letters."
  :no_minutes      => "Say how many minutes it takes."
  :bad_wait        => "Enter the wait in whole minutes, from 0 to {max_wait}."
  :bad_hop(at)     => "Enter whole minutes from stop {at + 1} to stop {at + 2}, from 1 to 999."
}
