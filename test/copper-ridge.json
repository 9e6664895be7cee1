{"grants":[{"application":"E1","company":"Acme","blocks":[[2,0],[2,1],[2,2]]},{"application":"E3","company":"Cobalt","blocks":[[1,0],[1,1]]}],"notices":{"Acme":[{"application":"E1","granted":[[2,0],[2,1],[2,2]],"missed":[]},{"application":"E4","granted":[],"refusal":{"reason":"over_holding_limit","blocks_left":2,"held":9,"holding_limit":10},"missed":[{"block":[3,0],"fate":{"kind":"freed_and_vacant"}},{"block":[3,1],"fate":{"kind":"freed_and_vacant"}}]}],"Boreal":[{"application":"E2","granted":[],"refusal":{"reason":"split","pieces":[[[0,1],[1,1]],[[3,1]]]},"missed":[{"block":[0,1],"fate":{"kind":"freed_and_vacant"}},{"block":[1,1],"fate":{"kind":"freed_and_taken","application":"E3","company":"Cobalt"}},{"block":[2,1],"fate":{"kind":"lost_in_ballot","application":"E1","company":"Acme"}},{"block":[3,1],"fate":{"kind":"freed_and_vacant"}},{"block":[4,1],"fate":{"kind":"excluded"}}]}],"Cobalt":[{"application":"E3","granted":[[1,0],[1,1]],"missed":[{"block":[2,0],"fate":{"kind":"lost_to_earlier_filing","application":"E1","company":"Acme"}}]}]}}
