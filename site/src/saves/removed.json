{"game":{"seed":1,"aim":"seal","history":[{"agenda":{"order":["nothing",{"single":"nets"}],"drawer":[{"single":"beds"},{"single":"survey"},{"single":"cistern"}]},"rankings":[[{"single":"nets"},{"single":"beds"},{"single":"cistern"},"nothing",{"single":"survey"}],[{"single":"nets"},{"single":"cistern"},{"single":"beds"},{"single":"survey"},"nothing"],[{"single":"beds"},{"single":"cistern"},{"single":"survey"},"nothing",{"single":"nets"}],[{"single":"beds"},{"single":"survey"},"nothing",{"single":"cistern"},{"single":"nets"}],[{"single":"cistern"},{"single":"beds"},{"single":"survey"},"nothing",{"single":"nets"}],[{"single":"survey"},{"single":"beds"},{"single":"cistern"},"nothing",{"single":"nets"}],[{"single":"survey"},{"single":"nets"},{"single":"cistern"},"nothing",{"single":"beds"}],[{"single":"survey"},{"single":"cistern"},{"single":"nets"},{"single":"beds"},"nothing"],[{"single":"nets"},{"single":"survey"},{"single":"cistern"},"nothing",{"single":"beds"}]],"divisions":[{"holder":"nothing","challenger":{"single":"nets"},"votes":["challenger","challenger","holder","holder","holder","holder","challenger","challenger","challenger"]}],"winner":{"single":"nets"}},{"agenda":{"order":["nothing",{"single":"scaffold"}],"drawer":[{"single":"clinic"},{"single":"beds"},{"single":"survey"}]},"rankings":[[{"single":"scaffold"},{"single":"clinic"},{"single":"beds"},"nothing",{"single":"survey"}],[{"single":"scaffold"},{"single":"beds"},{"single":"clinic"},"nothing",{"single":"survey"}],[{"single":"clinic"},{"single":"scaffold"},{"single":"beds"},"nothing",{"single":"survey"}],[{"single":"beds"},{"single":"clinic"},{"single":"survey"},"nothing",{"single":"scaffold"}],[{"single":"beds"},{"single":"clinic"},{"single":"survey"},{"single":"scaffold"},"nothing"],[{"single":"clinic"},{"single":"scaffold"},{"single":"beds"},{"single":"survey"},"nothing"],[{"single":"survey"},{"single":"scaffold"},"nothing",{"single":"beds"},{"single":"clinic"}],[{"single":"survey"},{"single":"scaffold"},"nothing",{"single":"clinic"},{"single":"beds"}],[{"single":"survey"},{"single":"scaffold"},{"single":"beds"},{"single":"clinic"},"nothing"]],"divisions":[{"holder":"nothing","challenger":{"single":"scaffold"},"votes":["challenger","challenger","challenger","holder","challenger","challenger","challenger","challenger","challenger"]}],"winner":{"single":"scaffold"}}],"stage":"farewell","agenda":{"order":["nothing",{"single":"scaffold"}],"drawer":[{"single":"clinic"},{"single":"beds"},{"single":"survey"}]},"sounded":[]}}
