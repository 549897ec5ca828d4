{"date":"2025-01-01","paper":"M-63","event":"submit","title":"Gaps between primes","authors":["Zoë Park"],"sections":[{"name":"Lemma 1","kind":"proof"},{"name":"Lemma 2","kind":"proof"}]}
{"date":"2025-01-02","paper":"M-63","event":"invite","referee":"Ann Okafor"}
{"date":"2025-02-01","paper":"M-63","event":"report","referee":"Ann Okafor","version":1,"checked":["Lemma 1"],"objections":[{"id":"gap","severity":"major","section":"Lemma 2","text":"Not uniform."}]}
{"date":"2025-02-10","paper":"M-63","event":"decide","decision":"revise","note":"Please make the estimate in Lemma 2 uniform."}
