{"number":463936,"target":"keeps_rot","cuts":{"marks":[31,74]},"is_checked":false,"has_seen_best":false,"attempts":[{"number":70,"score":{"earned":1987,"best":5499},"findings":[{"habit":"longest","evidence":{"chances":0,"followed":0,"cents":0}},{"habit":"shortest","evidence":{"chances":1,"followed":0,"cents":0}},{"habit":"top_price","evidence":{"chances":0,"followed":0,"cents":0}},{"habit":"past_bends","evidence":{"chances":0,"followed":0,"cents":0}},{"habit":"keeps_rot","evidence":{"chances":1,"followed":1,"cents":3018}},{"habit":"dumps_rot","evidence":{"chances":0,"followed":0,"cents":0}}]},{"number":778166,"score":{"earned":1230,"best":4047},"findings":[{"habit":"longest","evidence":{"chances":1,"followed":1,"cents":2166}},{"habit":"shortest","evidence":{"chances":1,"followed":0,"cents":0}},{"habit":"top_price","evidence":{"chances":0,"followed":0,"cents":0}},{"habit":"past_bends","evidence":{"chances":0,"followed":0,"cents":0}},{"habit":"keeps_rot","evidence":{"chances":1,"followed":1,"cents":2166}},{"habit":"dumps_rot","evidence":{"chances":0,"followed":0,"cents":0}}]},{"number":360708,"target":"keeps_rot","score":{"earned":0,"best":3011},"findings":[{"habit":"longest","evidence":{"chances":0,"followed":0,"cents":0}},{"habit":"shortest","evidence":{"chances":0,"followed":0,"cents":0}},{"habit":"top_price","evidence":{"chances":0,"followed":0,"cents":0}},{"habit":"past_bends","evidence":{"chances":0,"followed":0,"cents":0}},{"habit":"keeps_rot","evidence":{"chances":2,"followed":2,"cents":2491}},{"habit":"dumps_rot","evidence":{"chances":1,"followed":0,"cents":0}}]}]}
