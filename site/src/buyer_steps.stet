// What a buyer can do next with a delivery.
import ../../src/shown { ShownDelivery }
import ./count_form { CountCorrection, CountForm }
import ./wording { seedling_count }

pub view BuyerSteps(delivery: ShownDelivery) {
  <section class="card stack next-step">
    match delivery.status {
      :to_count => {
        <h2>"How many seedlings came up?"</h2>
        <p>
          "Count once the seed has had time to come up. Please report good results too, since every claim on a batch is decided by the other nurseries' counts. No other buyer sees yours."
        </p>
        <CountForm figures={delivery.figures}/>
      }
      :met => {
        <h2>"This delivery met the guarantee"</h2>
        <p>"Thank you for reporting. There's nothing more to do."</p>
        <CountCorrection figures={delivery.figures}/>
      }
      :short => {
        <h2>"You're {seedling_count(delivery.shortfall)} short of the guarantee"</h2>
        <CountCorrection figures={delivery.figures}/>
      }
    }
  </section>
}
