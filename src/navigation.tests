import test_tabs { css }
import server/scenarios
import ./main { play }
import ./troupe { Season, begin_season }

with scenarios, test_tabs

test "Calls opens Your calls, and is then the current link" {
  play(() => {
    Season { mara, ann, .. } = begin_season()
    for (member, address) in [
      (copy ann, "/week"),
      (copy ann, "/pieces"),
      (copy ann, "/account"),
      (copy mara, "/plan"),
      (copy mara, "/people"),
    ] {
      tab = member.client.open_tab(address)
      tab.click(css("nav a", text: "Calls"))
      expect tab.texts(css("h1")) == ["Your calls"]
      expect tab.texts(css("nav [aria-current=page]")) == ["Calls"]
      tab.close()
    }
  })
}
