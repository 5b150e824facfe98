// Who may do what. Handlers look inside rows only through these functions, and don't test the
// caller themselves. Someone who isn't in a band gets 404, as if it didn't exist.
import error
import server/private_rows
import ./music { Title }
import ./state { State }

// The one thing that everyone in a band may read.
pub fn band_title(state: State, account: Str, band: Str) -> Title {
  claim if succeeds { state.roles.row((account, band)) is not none }

  _ = error.found(state.roles.get((account, band)))
  stored = error.found(state.bands.get(band))
  error.found(stored.read(private_rows.read_as(band))).title
}
