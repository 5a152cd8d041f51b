// The site's name and size.
import error
import sql { Row }
import server/db { Tx }
import ./access
import ./grid { Side }

pub data Site is Row { name: Text, width: Side, height: Side }

pub fn load(edit tx: Tx) -> Site {
  tx.one<Site>("select name, width, height from {access.site()}")
    else fail error.not_found("The site hasn't been laid out yet.")
}
