// Why a favor was erased, as the board and the ledger both tell it.
import ../rules/week { Deed }
import ../rules/wishes { Wish }
import ../state/game
import ../words/accounts { describe_erasure }

pub view Blame(wish: Wish, deed: Int, deeds: List<Deed>) {
  live erasure = describe_erasure(game.village_number, wish, deed, deeds)

  if @erasure is some(erasure) {
    <p class="blame">{erasure.opening}<strong>{erasure.deed}</strong>{erasure.ending}</p>
  }
}
