{"game":{"seed":1,"aim":"seal","history":[{"agenda":{"order":["nothing",{"single":"nets"},{"single":"beds"},{"single":"survey"},{"single":"cistern"}],"drawer":[]},"rankings":[[{"single":"nets"},{"single":"beds"},{"single":"cistern"},"nothing",{"single":"survey"}],[{"single":"nets"},{"single":"cistern"},{"single":"beds"},{"single":"survey"},"nothing"],[{"single":"beds"},{"single":"cistern"},{"single":"survey"},"nothing",{"single":"nets"}],[{"single":"beds"},{"single":"survey"},"nothing",{"single":"cistern"},{"single":"nets"}],[{"single":"cistern"},{"single":"beds"},{"single":"survey"},"nothing",{"single":"nets"}],[{"single":"survey"},{"single":"beds"},{"single":"cistern"},"nothing",{"single":"nets"}],[{"single":"survey"},{"single":"nets"},{"single":"cistern"},"nothing",{"single":"beds"}],[{"single":"survey"},{"single":"cistern"},{"single":"nets"},{"single":"beds"},"nothing"],[{"single":"nets"},{"single":"survey"},{"single":"cistern"},"nothing",{"single":"beds"}]],"divisions":[{"holder":"nothing","challenger":{"single":"nets"},"votes":["challenger","challenger","holder","holder","holder","holder","challenger","challenger","challenger"]},{"holder":{"single":"nets"},"challenger":{"single":"beds"},"votes":["holder","holder","challenger","challenger","challenger","challenger","holder","holder","holder"]},{"holder":{"single":"nets"},"challenger":{"single":"survey"},"votes":["holder","holder","challenger","challenger","challenger","challenger","challenger","challenger","holder"]},{"holder":{"single":"survey"},"challenger":{"single":"cistern"},"votes":["challenger","challenger","challenger","holder","challenger","holder","holder","holder","holder"]}],"winner":{"single":"survey"}},{"agenda":{"order":["nothing",{"bundle":["nets","clinic"]},{"single":"beds"},{"single":"bridge"}],"drawer":[]},"rankings":[[{"bundle":["nets","clinic"]},{"single":"beds"},"nothing",{"single":"bridge"}],[{"bundle":["nets","clinic"]},{"single":"beds"},"nothing",{"single":"bridge"}],[{"bundle":["nets","clinic"]},{"single":"beds"},"nothing",{"single":"bridge"}],[{"single":"beds"},{"single":"bridge"},"nothing",{"bundle":["nets","clinic"]}],[{"single":"beds"},{"single":"bridge"},{"bundle":["nets","clinic"]},"nothing"],[{"bundle":["nets","clinic"]},{"single":"beds"},{"single":"bridge"},"nothing"],[{"single":"bridge"},"nothing",{"single":"beds"},{"bundle":["nets","clinic"]}],[{"single":"bridge"},"nothing",{"single":"beds"},{"bundle":["nets","clinic"]}],[{"single":"bridge"},{"single":"beds"},"nothing",{"bundle":["nets","clinic"]}]],"divisions":[{"holder":"nothing","challenger":{"bundle":["nets","clinic"]},"votes":["challenger","challenger","challenger","holder","challenger","challenger","holder","holder","holder"]},{"holder":{"bundle":["nets","clinic"]},"challenger":{"single":"beds"},"votes":["holder","holder","holder","challenger","challenger","holder","challenger","challenger","challenger"]},{"holder":{"single":"beds"},"challenger":{"single":"bridge"},"votes":["holder","holder","holder","holder","holder","holder","challenger","challenger","challenger"]}],"winner":{"single":"beds"}},{"agenda":{"order":["nothing",{"single":"nets"},{"single":"mirrors"},{"single":"bridge"},{"single":"baths"}],"drawer":[]},"rankings":[[{"single":"nets"},{"single":"mirrors"},"nothing",{"single":"bridge"},{"single":"baths"}],[{"single":"nets"},{"single":"mirrors"},{"single":"baths"},"nothing",{"single":"bridge"}],[{"single":"nets"},{"single":"baths"},{"single":"mirrors"},"nothing",{"single":"bridge"}],[{"single":"mirrors"},{"single":"baths"},{"single":"bridge"},"nothing",{"single":"nets"}],[{"single":"mirrors"},{"single":"baths"},{"single":"bridge"},"nothing",{"single":"nets"}],[{"single":"mirrors"},{"single":"nets"},{"single":"bridge"},"nothing",{"single":"baths"}],[{"single":"bridge"},{"single":"nets"},{"single":"baths"},"nothing",{"single":"mirrors"}],[{"single":"bridge"},{"single":"nets"},{"single":"baths"},"nothing",{"single":"mirrors"}],[{"single":"bridge"},{"single":"baths"},{"single":"nets"},"nothing",{"single":"mirrors"}]],"divisions":[{"holder":"nothing","challenger":{"single":"nets"},"votes":["challenger","challenger","challenger","holder","holder","challenger","challenger","challenger","challenger"]},{"holder":{"single":"nets"},"challenger":{"single":"mirrors"},"votes":["holder","holder","holder","challenger","challenger","challenger","holder","holder","holder"]},{"holder":{"single":"nets"},"challenger":{"single":"bridge"},"votes":["holder","holder","holder","challenger","challenger","holder","challenger","challenger","challenger"]},{"holder":{"single":"bridge"},"challenger":{"single":"baths"},"votes":["holder","challenger","challenger","challenger","challenger","holder","holder","holder","holder"]}],"winner":{"single":"bridge"}},{"agenda":{"order":["nothing",{"single":"nets"},{"single":"mirrors"},{"bundle":["tramway","owls"]}],"drawer":[]},"rankings":[[{"single":"nets"},{"bundle":["tramway","owls"]},{"single":"mirrors"},"nothing"],[{"single":"nets"},{"single":"mirrors"},{"bundle":["tramway","owls"]},"nothing"],[{"single":"nets"},{"single":"mirrors"},{"bundle":["tramway","owls"]},"nothing"],[{"single":"mirrors"},{"bundle":["tramway","owls"]},"nothing",{"single":"nets"}],[{"single":"mirrors"},{"single":"nets"},{"bundle":["tramway","owls"]},"nothing"],[{"single":"mirrors"},{"single":"nets"},"nothing",{"bundle":["tramway","owls"]}],[{"bundle":["tramway","owls"]},{"single":"nets"},"nothing",{"single":"mirrors"}],[{"single":"nets"},{"bundle":["tramway","owls"]},"nothing",{"single":"mirrors"}],[{"single":"nets"},{"single":"mirrors"},"nothing",{"bundle":["tramway","owls"]}]],"divisions":[{"holder":"nothing","challenger":{"single":"nets"},"votes":["challenger","challenger","challenger","holder","challenger","challenger","challenger","challenger","challenger"]},{"holder":{"single":"nets"},"challenger":{"single":"mirrors"},"votes":["holder","holder","holder","challenger","challenger","challenger","holder","holder","holder"]},{"holder":{"single":"nets"},"challenger":{"bundle":["tramway","owls"]},"votes":["holder","holder","holder","challenger","holder","holder","challenger","holder","holder"]}],"winner":{"single":"nets"}},{"agenda":{"order":["nothing",{"single":"scaffold"},{"single":"mirrors"},{"single":"tramway"},{"single":"bell"}],"drawer":[]},"rankings":[[{"single":"mirrors"},{"single":"bell"},{"single":"scaffold"},"nothing",{"single":"tramway"}],[{"single":"scaffold"},{"single":"bell"},{"single":"mirrors"},"nothing",{"single":"tramway"}],[{"single":"scaffold"},{"single":"tramway"},{"single":"bell"},"nothing",{"single":"mirrors"}],[{"single":"mirrors"},{"single":"tramway"},{"single":"scaffold"},"nothing",{"single":"bell"}],[{"single":"mirrors"},{"single":"tramway"},{"single":"scaffold"},{"single":"bell"},"nothing"],[{"single":"mirrors"},{"single":"scaffold"},{"single":"bell"},"nothing",{"single":"tramway"}],[{"single":"bell"},{"single":"tramway"},{"single":"scaffold"},"nothing",{"single":"mirrors"}],[{"single":"tramway"},{"single":"scaffold"},{"single":"bell"},"nothing",{"single":"mirrors"}],[{"single":"tramway"},{"single":"scaffold"},"nothing",{"single":"mirrors"},{"single":"bell"}]],"divisions":[{"holder":"nothing","challenger":{"single":"scaffold"},"votes":["challenger","challenger","challenger","challenger","challenger","challenger","challenger","challenger","challenger"]},{"holder":{"single":"scaffold"},"challenger":{"single":"mirrors"},"votes":["challenger","holder","holder","challenger","challenger","challenger","holder","holder","holder"]},{"holder":{"single":"scaffold"},"challenger":{"single":"tramway"},"votes":["holder","holder","holder","challenger","challenger","holder","challenger","challenger","challenger"]},{"holder":{"single":"tramway"},"challenger":{"single":"bell"},"votes":["challenger","challenger","holder","holder","holder","challenger","challenger","holder","holder"]}],"winner":{"single":"tramway"}}],"stage":"aftermath","agenda":{"order":["nothing",{"single":"scaffold"},{"single":"mirrors"},{"single":"tramway"},{"single":"bell"}],"drawer":[]},"sounded":[]}}
