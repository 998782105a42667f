// The garden's register of claims.
import ../../src/verdicts
import ./delivery_table { DeliveryTable }
import ./layout { Shell }

view ClaimsScreen() at "/claims" in Shell {
  live claims = await Server.verdicts.claims()

  <title>"Claims"</title>
  <header>
    <hgroup><h1>"Claims"</h1><p>"Every open or confirmed claim, with the newest first."</p></hgroup>
  </header>
  <DeliveryTable deliveries={@claims} listing={:claims} empty="Nobody has claimed replacements."/>
}
