{"life":{"name":"Tansy","seed":818165,"years":[{"date":1927,"keeper":"edith","chores":[{"plant":["sundial","strawberries"]},{"build":"ramp"}],"weather":{"spring":"fair","summer":"fair","autumn":"fair","winter":"mild"},"meals":{"spring":{"bed":"doorstep","plant":"dandelions","goodness":5,"yards":8},"summer":{"bed":"sundial","plant":"strawberries","goodness":7,"yards":14},"autumn":{"bed":"doorstep","plant":"dandelions","goodness":3,"yards":8}},"shelter":"leaves","band":{"front":22,"flank":30,"back":14},"steepness":1},{"date":1928,"keeper":"edith","chores":[{"plant":["rockery","sedum"]},{"plant":["doorstep","violets"]}],"weather":{"spring":"fair","summer":"cold","autumn":"fair","winter":"mild"},"meals":{"spring":{"bed":"doorstep","plant":"violets","goodness":7,"yards":8},"summer":{"bed":"sundial","plant":"strawberries","goodness":7,"yards":14},"autumn":{"bed":"rockery","plant":"sedum","goodness":8,"yards":24}},"shelter":"leaves","band":{"front":30,"flank":30,"back":34},"steepness":1},{"date":1929,"keeper":"edith","chores":[{"build":"tunnel"},{"plant":["orchard","strawberries"]}],"weather":{"spring":"cold","summer":"fair","autumn":"wet","winter":"mild"},"meals":{"spring":{"bed":"doorstep","plant":"violets","goodness":7,"yards":8},"summer":{"bed":"orchard","plant":"strawberries","goodness":9,"yards":32}},"shelter":"leaves","band":{"front":30,"flank":38,"back":2},"steepness":9},{"date":1930,"keeper":"edith","chores":[{"build":"footbridge"},{"plant":["pondside","violets"]}],"weather":{"spring":"dry","summer":"wet","autumn":"fair","winter":"mild"},"meals":{"spring":{"bed":"pondside","plant":"violets","goodness":10,"yards":28},"summer":{"bed":"sundial","plant":"strawberries","goodness":7,"yards":14},"autumn":{"bed":"rockery","plant":"sedum","goodness":8,"yards":24}},"shelter":"leaves","band":{"front":42,"flank":30,"back":34},"steepness":4},{"date":1931,"keeper":"edith","chores":[{"build":"plank"}],"weather":{"spring":"wet","summer":"fair","autumn":"fair","winter":"mild"},"meals":{"spring":{"bed":"doorstep","plant":"violets","goodness":7,"yards":8},"summer":{"bed":"orchard","plant":"strawberries","goodness":9,"yards":32},"autumn":{"bed":"rockery","plant":"sedum","goodness":8,"yards":24}},"shelter":"leaves","band":{"front":30,"flank":38,"back":34},"steepness":0},{"date":1932,"keeper":"edith","chores":[{"plant":["rockery","sedum"]},{"move_to":"cellar"},{"plant":["meadow","strawberries"]}],"weather":{"spring":"fair","summer":"fair","autumn":"fair","winter":"hard"},"meals":{"spring":{"bed":"pondside","plant":"violets","goodness":8,"yards":28},"summer":{"bed":"meadow","plant":"strawberries","goodness":10,"yards":40},"autumn":{"bed":"rockery","plant":"sedum","goodness":8,"yards":24}},"shelter":"cellar","band":{"front":34,"flank":42,"back":34},"steepness":0},{"date":1933,"keeper":"edith","chores":[{"plant":["orchard","violets"]}],"weather":{"spring":"dry","summer":"fair","autumn":"wet","winter":"hard"},"meals":{"spring":{"bed":"pondside","plant":"violets","goodness":10,"yards":28},"summer":{"bed":"meadow","plant":"strawberries","goodness":10,"yards":40},"autumn":{"bed":"rockery","plant":"sedum","goodness":10,"yards":24}},"shelter":"cellar","band":{"front":42,"flank":42,"back":42},"steepness":0},{"date":1934,"keeper":"edith","chores":[{"plant":["pondside","violets"]},{"plant":["doorstep","strawberries"]},{"plant":["orchard","sedum"]}],"weather":{"spring":"dry","summer":"wet","autumn":"fair","winter":"hard"},"meals":{"spring":{"bed":"pondside","plant":"violets","goodness":10,"yards":28},"summer":{"bed":"doorstep","plant":"strawberries","goodness":7,"yards":8},"autumn":{"bed":"orchard","plant":"sedum","goodness":9,"yards":32}},"shelter":"cellar","band":{"front":42,"flank":30,"back":38},"steepness":2},{"date":1935,"keeper":"edith","chores":[{"move_to":"leaves"},{"plant":["rockery","violets"]}],"weather":{"spring":"wet","summer":"fair","autumn":"fair","winter":"mild"},"meals":{"spring":{"bed":"rockery","plant":"violets","goodness":10,"yards":24},"summer":{"bed":"meadow","plant":"strawberries","goodness":10,"yards":40},"autumn":{"bed":"orchard","plant":"sedum","goodness":9,"yards":32}},"shelter":"leaves","band":{"front":42,"flank":42,"back":38},"steepness":0},{"date":1936,"keeper":"edith","chores":[{"plant":["meadow","strawberries"]}],"weather":{"spring":"wet","summer":"fair","autumn":"fair","winter":"mild"},"meals":{"spring":{"bed":"rockery","plant":"violets","goodness":10,"yards":24},"summer":{"bed":"meadow","plant":"strawberries","goodness":10,"yards":40},"autumn":{"bed":"orchard","plant":"sedum","goodness":9,"yards":32}},"shelter":"leaves","band":{"front":42,"flank":42,"back":38},"steepness":0},{"date":1937,"keeper":"edith","chores":[{"plant":["rockery","sedum"]}],"weather":{"spring":"dry","summer":"fair","autumn":"wet","winter":"mild"},"meals":{"spring":{"bed":"pondside","plant":"violets","goodness":10,"yards":28},"summer":{"bed":"meadow","plant":"strawberries","goodness":10,"yards":40},"autumn":{"bed":"rockery","plant":"sedum","goodness":10,"yards":24}},"shelter":"leaves","band":{"front":42,"flank":42,"back":42},"steepness":0},{"date":1938,"keeper":"edith","chores":[{"plant":["doorstep","violets"]},{"plant":["sundial","strawberries"]},{"plant":["orchard","violets"]}],"weather":{"spring":"wet","summer":"wet","autumn":"fair","winter":"mild"},"meals":{"spring":{"bed":"doorstep","plant":"violets","goodness":7,"yards":8},"summer":{"bed":"sundial","plant":"strawberries","goodness":7,"yards":14},"autumn":{"bed":"rockery","plant":"sedum","goodness":8,"yards":24}},"shelter":"leaves","band":{"front":30,"flank":30,"back":34},"steepness":2},{"date":1939,"keeper":"edith","chores":[{"plant":["pondside","strawberries"]},{"plant":["meadow","sedum"]}],"weather":{"spring":"fair","summer":"cold","autumn":"fair","winter":"mild"},"meals":{"spring":{"bed":"orchard","plant":"violets","goodness":9,"yards":32},"summer":{"bed":"pondside","plant":"strawberries","goodness":8,"yards":28},"autumn":{"bed":"meadow","plant":"sedum","goodness":10,"yards":40}},"shelter":"leaves","band":{"front":38,"flank":34,"back":42},"steepness":1},{"date":1940,"keeper":"wilf","chores":[{"move_to":"cellar"}],"weather":{"spring":"dry","summer":"dry","autumn":"fair","winter":"hard"},"meals":{"spring":{"bed":"orchard","plant":"violets","goodness":7,"yards":32},"summer":{"bed":"pondside","plant":"strawberries","goodness":10,"yards":28},"autumn":{"bed":"meadow","plant":"sedum","goodness":10,"yards":40}},"shelter":"cellar","band":{"front":30,"flank":42,"back":42},"steepness":0},{"date":1941,"keeper":"wilf","chores":[{"plant":["doorstep","dandelions"]}],"weather":{"spring":"fair","summer":"fair","autumn":"cold","winter":"wet"},"meals":{"spring":{"bed":"orchard","plant":"violets","goodness":9,"yards":32},"summer":{"bed":"pondside","plant":"strawberries","goodness":8,"yards":28},"autumn":{"bed":"doorstep","plant":"dandelions","goodness":3,"yards":8}},"shelter":"cellar","band":{"front":29,"flank":26,"back":11},"steepness":6},{"date":1942,"keeper":"wilf","chores":[{"plant":["orchard","dandelions"]}],"weather":{"spring":"wet","summer":"fair","autumn":"fair","winter":"wet"},"meals":{"spring":{"bed":"doorstep","plant":"dandelions","goodness":5,"yards":8},"summer":{"bed":"pondside","plant":"strawberries","goodness":8,"yards":28},"autumn":{"bed":"orchard","plant":"dandelions","goodness":5,"yards":32}},"shelter":"cellar","band":{"front":17,"flank":26,"back":17},"steepness":1},{"date":1943,"keeper":"wilf","chores":[{"plant":["pondside","dandelions"]}],"weather":{"spring":"wet","summer":"cold","autumn":"dry","winter":"wet"},"meals":{"spring":{"bed":"doorstep","plant":"dandelions","goodness":5,"yards":8},"summer":{"bed":"pondside","plant":"dandelions","goodness":3,"yards":28},"autumn":{"bed":"pondside","plant":"dandelions","goodness":6,"yards":28}},"shelter":"cellar","band":{"front":17,"flank":11,"back":20},"steepness":2},{"date":1944,"keeper":"wilf","chores":[{"move_to":"leaves"}],"weather":{"spring":"dry","summer":"fair","autumn":"wet","winter":"mild"},"meals":{"spring":{"bed":"orchard","plant":"dandelions","goodness":5,"yards":32},"summer":{"bed":"orchard","plant":"dandelions","goodness":4,"yards":32},"autumn":{"bed":"doorstep","plant":"dandelions","goodness":3,"yards":8}},"shelter":"leaves","band":{"front":22,"flank":18,"back":14},"steepness":0},{"date":1945,"keeper":"wilf","chores":[],"weather":{"spring":"wet","summer":"fair","autumn":"fair","winter":"mild"},"meals":{"spring":{"bed":"doorstep","plant":"dandelions","goodness":5,"yards":8},"summer":{"bed":"orchard","plant":"dandelions","goodness":4,"yards":32},"autumn":{"bed":"orchard","plant":"dandelions","goodness":5,"yards":32}},"shelter":"leaves","band":{"front":22,"flank":18,"back":22},"steepness":0},{"date":1946,"keeper":"arthur","chores":[],"weather":{"spring":"dry","summer":"wet","autumn":"dry","winter":"mild"},"meals":{"spring":{"bed":"orchard","plant":"dandelions","goodness":5,"yards":32},"summer":{"bed":"orchard","plant":"dandelions","goodness":4,"yards":32},"autumn":{"bed":"orchard","plant":"dandelions","goodness":3,"yards":32}},"shelter":"leaves","band":{"front":22,"flank":18,"back":14},"steepness":0},{"date":1947,"keeper":"arthur","chores":[],"weather":{"spring":"dry","summer":"cold","autumn":"dry","winter":"hard"},"meals":{"spring":{"bed":"orchard","plant":"dandelions","goodness":5,"yards":32},"summer":{"bed":"doorstep","plant":"dandelions","goodness":2,"yards":8},"autumn":{"bed":"orchard","plant":"dandelions","goodness":3,"yards":32}},"shelter":"leaves","band":{"front":12,"flank":6,"back":8},"steepness":1},{"date":1948,"keeper":"arthur","chores":[],"weather":{"spring":"dry","summer":"cold","autumn":"cold","winter":"mild"},"meals":{"spring":{"bed":"orchard","plant":"dandelions","goodness":5,"yards":32}},"shelter":"leaves","band":{"front":22,"flank":2,"back":2},"steepness":4},{"date":1949,"keeper":"arthur","chores":[],"weather":{"spring":"wet","summer":"wet","autumn":"fair","winter":"mild"},"meals":{},"shelter":"leaves","band":{"front":2,"flank":2,"back":2},"steepness":0}],"plan":[{"build":"ramp"}]},"greeted":"arthur"}