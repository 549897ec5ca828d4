{"date":"2025-01-06","paper":"M-58","event":"submit","title":"Sums of three cubes","authors":["Ivan Ruiz"],"sections":[{"name":"Lemma","kind":"proof"},{"name":"Main","kind":"proof","uses":["Lemma"]},{"name":"Tables","kind":"computation"}]}
{"date":"2025-01-13","paper":"M-58","event":"invite","referee":"Ann"}
{"date":"2025-01-13","paper":"M-58","event":"invite","referee":"Bo"}
{"date":"2025-02-03","paper":"M-58","event":"report","referee":"Ann","version":1,"checked":["Lemma","Main"],"objections":[{"id":"gap","severity":"major","section":"Main","text":"Not uniform."}]}
{"date":"2025-02-10","paper":"M-58","event":"report","referee":"Bo","version":1,"checked":["Tables"]}
{"date":"2025-02-17","paper":"M-58","event":"resolve","referee":"Ann","objection":"gap","version":1}
{"date":"2025-03-03","paper":"M-58","event":"revise","sections":[{"name":"Lemma","kind":"proof"},{"name":"Main","kind":"proof","uses":["Lemma"]},{"name":"Tables","kind":"computation"}],"changed":["Lemma"]}
{"date":"2025-03-10","paper":"M-58","event":"renew","referee":"Ann","from_version":1,"to_version":2}
{"date":"2025-03-10","paper":"M-58","event":"renew","referee":"Bo","from_version":1,"to_version":2}
