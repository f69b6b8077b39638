{"harsh":[10]}
