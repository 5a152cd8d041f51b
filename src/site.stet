// The site's name and size.
import error
import sql { Row }
import server/db { Tx }
import ./access
import ./grid { Side, Square }
import ./plots { Plot }

pub data Site is Row { name: Text, width: Side, height: Side }

pub fn load(edit tx: Tx) -> Site {
  tx.one<Site>("select name, width, height from {access.site()}")
    else fail error.not_found("The site hasn't been laid out yet.")
}

pub fn plot_at(edit tx: Tx, at: Square) -> Plot? {
  tx.one<Plot>("select * from {access.squares()} where x = {at.x} and y = {at.y}")
}
