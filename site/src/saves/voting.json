{"game":{"seed":1,"aim":"seal","history":[{"agenda":{"order":["nothing",{"single":"nets"},{"single":"beds"},{"single":"survey"},{"single":"cistern"}],"drawer":[]},"rankings":[[{"single":"nets"},{"single":"beds"},{"single":"cistern"},"nothing",{"single":"survey"}],[{"single":"nets"},{"single":"cistern"},{"single":"beds"},{"single":"survey"},"nothing"],[{"single":"beds"},{"single":"cistern"},{"single":"survey"},"nothing",{"single":"nets"}],[{"single":"beds"},{"single":"survey"},"nothing",{"single":"cistern"},{"single":"nets"}],[{"single":"cistern"},{"single":"beds"},{"single":"survey"},"nothing",{"single":"nets"}],[{"single":"survey"},{"single":"beds"},{"single":"cistern"},"nothing",{"single":"nets"}],[{"single":"survey"},{"single":"nets"},{"single":"cistern"},"nothing",{"single":"beds"}],[{"single":"survey"},{"single":"cistern"},{"single":"nets"},{"single":"beds"},"nothing"],[{"single":"nets"},{"single":"survey"},{"single":"cistern"},"nothing",{"single":"beds"}]],"divisions":[{"holder":"nothing","challenger":{"single":"nets"},"votes":["challenger","challenger","holder","holder","holder","holder","challenger","challenger","challenger"]},{"holder":{"single":"nets"},"challenger":{"single":"beds"},"votes":["holder","holder","challenger","challenger","challenger","challenger","holder","holder","holder"]},{"holder":{"single":"nets"},"challenger":{"single":"survey"},"votes":["holder","holder","challenger","challenger","challenger","challenger","challenger","challenger","holder"]},{"holder":{"single":"survey"},"challenger":{"single":"cistern"},"votes":["challenger","challenger","challenger","holder","challenger","holder","holder","holder","holder"]}],"winner":{"single":"survey"}}],"stage":{"voting":1},"agenda":{"order":["nothing",{"bundle":["nets","clinic"]},{"single":"beds"}],"drawer":[{"single":"bridge"}]},"sounded":["cleo"]}}
