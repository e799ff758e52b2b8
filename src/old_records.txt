origins/083ab496d26244b191acb48fe775cb3c98d80c121a9b77f019f2d1ca90338893 {"history":{"seen":{"began":{"master":"d1a9b30b6c2a394302fa64cab9753e6d48e65b55b9d5becb56ba8dfaf18d80cc","contents":"49cc3f757cb06ff3c0b01bcd75a9be48c89b902398597720ce698aec78a153f3"},"during":[]}},"names":["t"],"may_fill":{"names":["small.pdf"],"as_of":"2027-01-08T09:38:17.391550Z"},"may_be_append":false}
origins/3c7e43f32c645fcdfa62870856b15291f45ae286e6a070f56bd1c04359b93e54 {"history":{"seen":{"began":{"master":"73b6660a104b765068e9dbb7bb63dabc9f231b5258ab7f0bff7cb4d65d6b4294","contents":"49cc3f757cb06ff3c0b01bcd75a9be48c89b902398597720ce698aec78a153f3"},"during":[]}},"names":["small.pdf"],"label":{"bundle":"small.pdf","contents":"49cc3f757cb06ff3c0b01bcd75a9be48c89b902398597720ce698aec78a153f3"},"may_be_append":false}
origins/6fde96390534a6c0f616fb77d0bed7eedc01ac5e4a2a1c27a4bef436955db575 {"history":{"seen":{"began":{"master":"73b6660a104b765068e9dbb7bb63dabc9f231b5258ab7f0bff7cb4d65d6b4294","contents":"49cc3f757cb06ff3c0b01bcd75a9be48c89b902398597720ce698aec78a153f3"},"during":[]}},"names":["large.pdf"],"label":{"bundle":"large.pdf","contents":"49cc3f757cb06ff3c0b01bcd75a9be48c89b902398597720ce698aec78a153f3"},"may_be_append":false}
origins/d83f49d4cd784bee86220d19f5ae694e4c7d4ff5062e55a93e2d884af87f4034 {"history":{"seen":{"began":{"master":"73b6660a104b765068e9dbb7bb63dabc9f231b5258ab7f0bff7cb4d65d6b4294","contents":"49cc3f757cb06ff3c0b01bcd75a9be48c89b902398597720ce698aec78a153f3"},"during":[]}},"names":["sleeves.pdf"],"label":{"bundle":"sleeves.pdf","contents":"49cc3f757cb06ff3c0b01bcd75a9be48c89b902398597720ce698aec78a153f3"},"may_be_append":false}
accepted 99c4f39afdb38f6bc9e88b298c1bc2e66a5f70c4d84ee1a4ff5c980fa8c1bded {"section":{"place":{"piece":"sleeve"},"size":"M"},"before":"456524f720d342e486d8b553a201ac1db0a2465dc10cf886966e2249e775938a","after":"e9ba52454d7fc445edb4a7fd7935151fada9789e739e17d0669f05215656e5bc"}
accepted c6349486abf1e7b1edda0ba1d56888ebb43de58c354b4a41b4b2cdcd3212e885 {"section":{"place":{"piece":"sleeve"},"size":"L"},"before":"456524f720d342e486d8b553a201ac1db0a2465dc10cf886966e2249e775938a","after":"e9ba52454d7fc445edb4a7fd7935151fada9789e739e17d0669f05215656e5bc"}
accepted f19347de5171b2e632fa793361a820bdd4fbfb91defb8e62baf658b922a3f345 {"section":{"place":{"piece":"sleeve"},"size":"XL"},"before":"456524f720d342e486d8b553a201ac1db0a2465dc10cf886966e2249e775938a","after":"e9ba52454d7fc445edb4a7fd7935151fada9789e739e17d0669f05215656e5bc"}
