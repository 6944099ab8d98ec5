import keys
import server/scenarios
import ./newsroom { file_picture, file_story, hire, test_keys, with_server }

with scenarios
with Keys, keys.KeyChecks = test_keys()

test "only an editor withdraws and reinstates, and the first reason stands" {
  with_server(() => {
    (rae, eve) = (hire("rae", "reporter"), hire("eve", "editor"))
    for path in ["/stories/{file_story(rae, "Flood")}", "/pictures/{file_picture(rae, "quay")}"] {
      expect rae.post("{path}/withdraw", "\{}").status() == 403
      expect eve.post("{path}/withdraw", `{"reason":"Legal"}`).status() == 204
      expect eve.post("{path}/withdraw", `{"reason":"Again"}`).status() == 204
      expect rae.get(path).text_at("withdrawal_reason") == "Legal"
      expect rae.get(path).int_at("withdrawn_by") == 3

      expect rae.post("{path}/reinstate", "").status() == 403
      expect eve.post("{path}/reinstate", "").status() == 204
      expect not rae.get(path).contains("withdraw")
    }
  })
}

test "what doesn't exist can't be withdrawn or reinstated" {
  with_server(() => {
    eve = hire("eve", "editor")
    for path in ["/stories/1", "/pictures/1"] {
      expect eve.post("{path}/withdraw", "\{}").status() == 404
      expect eve.post("{path}/reinstate", "").status() == 404
    }
  })
}
