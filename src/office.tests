// The people and the situations that many scenes begin from.
import server/scenarios { TestClient }
import ./account { joined }
import ./conversations
import ./people { invited }

// Priya has asked Helen, who is an adviser, the question whose id is `id`.
pub data Office { priya: TestClient, helen: TestClient, helen_id: Text, id: Text }

pub const first_message = "My father in Leeds is ill. Can I take a week off from the Payroll team?"

pub fn after_asking() -> Office {
  (priya, (helen, helen_id)) = (joined("Priya"), invited("Helen", :adviser))
  id = priya.send(Server.conversations.ask("Time off for Dad", first_message, helen_id))
  Office { priya, helen, helen_id, id }
}
