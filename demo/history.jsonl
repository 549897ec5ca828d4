{"date":"2024-02-05","paper":"M-17","event":"submit","title":"Short gaps between squarefree numbers","authors":["Zoë Park","Ivan Ruiz"],"sections":[{"name":"Introduction","kind":"exposition"},{"name":"Sieve lemma","kind":"proof"},{"name":"Main theorem","kind":"proof"}]}
{"date":"2024-02-12","paper":"M-17","event":"invite","referee":"Ann Okafor"}
{"date":"2024-02-12","paper":"M-17","event":"invite","referee":"Cy Novak"}
{"date":"2024-02-15","paper":"M-17","event":"agree","referee":"Ann Okafor"}
{"date":"2024-02-20","paper":"M-17","event":"decline","referee":"Cy Novak"}
{"date":"2024-02-21","paper":"M-17","event":"invite","referee":"Bo Lindqvist"}
{"date":"2024-03-01","paper":"M-17","event":"agree","referee":"Bo Lindqvist"}
{"date":"2024-06-10","paper":"M-17","event":"report","referee":"Ann Okafor","version":1,"checked":["Main theorem"],"objections":[{"id":"okafor-1","severity":"minor","text":"Cite my 2019 paper."}]}
{"date":"2024-07-08","paper":"M-17","event":"remind","party":{"referee":"Bo Lindqvist"}}
{"date":"2024-07-15","paper":"M-17","event":"reply","party":{"referee":"Bo Lindqvist"}}
{"date":"2024-09-02","paper":"M-17","event":"report","referee":"Bo Lindqvist","version":1,"checked":["Sieve lemma"],"objections":[{"id":"uniformity","severity":"major","section":"Sieve lemma","text":"The error term isn't uniform in q."}]}
{"date":"2024-09-09","paper":"M-17","event":"decide","decision":"revise"}
{"date":"2024-12-02","paper":"M-17","event":"extend","party":"authors","until":"2025-02-28"}
{"date":"2025-02-17","paper":"M-17","event":"revise","sections":[{"name":"Introduction","kind":"exposition"},{"name":"Sieve lemma","kind":"proof"},{"name":"Main theorem","kind":"proof"}]}
{"date":"2025-03-10","paper":"M-17","event":"renew","referee":"Ann Okafor","from_version":1,"to_version":2}
{"date":"2025-06-23","paper":"M-17","event":"remind","party":{"referee":"Bo Lindqvist"}}
{"date":"2025-07-21","paper":"M-17","event":"remind","party":{"referee":"Bo Lindqvist"}}
{"date":"2025-09-15","paper":"M-17","event":"release","referee":"Bo Lindqvist"}
{"date":"2025-09-15","paper":"M-17","event":"invite","referee":"Dee Haddad"}
{"date":"2025-12-01","paper":"M-17","event":"report","referee":"Dee Haddad","version":2,"checked":["Sieve lemma"]}
{"date":"2025-12-01","paper":"M-17","event":"resolve","referee":"Dee Haddad","objection":"uniformity","version":2}
{"date":"2025-12-08","paper":"M-17","event":"decide","decision":"accept"}
{"date":"2025-10-06","paper":"M-42","event":"submit","title":"A census of small knots","authors":["Ann Okafor"],"sections":[{"name":"Enumeration","kind":"computation"}]}
