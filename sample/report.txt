game.d.ts:3: lossy: get Node.id
  example: node.id
  picks Node::GetID() at cost 0
  the result: number <- int64_t can't keep 9007199254740993

game.d.ts:12: missing: Sprite.play with 0 arguments
  example: sprite.play()
  Sprite::Play(String, [bool]) can't take 0 arguments

game.d.ts:13: wrong overload: Sprite.setParam
  example: sprite.setParam("text", 0.5)
  picks Sprite::SetParam(String, int) at cost 3
  over Sprite::SetParam(String, Variant) at cost 6, which loses nothing

game.d.ts:13: lossy: Sprite.setParam
  example: sprite.setParam("text", 0.5)
  picks Sprite::SetParam(String, int) at cost 3
  value: number -> int can't keep 0.5

game.d.ts:18: ambiguous: log
  example: log("text")
  could be log(String) at cost 1
  could be log(char*) at cost 1

Bound (13)
  engine.h:5   Node::AddChild(Node*, [int])              Node.addChild
  engine.h:4   Node::GetID()                             get Node.id
  engine.h:2   Node::GetName()                           get Node.name
  engine.h:3   Node::SetName(String)                     set Node.name
  engine.h:6   Node::Update(double)                      Node.update
  engine.h:13  Sprite::IsVisible()                       get Sprite.visible
  engine.h:19  Sprite::Load(String)                      Sprite.load
  engine.h:15  Sprite::MoveTo(double, double, [double])  Sprite.moveTo
  engine.h:17  Sprite::SetParam(String, int)             Sprite.setParam
  engine.h:14  Sprite::SetVisible(bool)                  set Sprite.visible
  engine.h:11  Sprite::Sprite(String)                    new Sprite
  engine.h:12  Sprite::Update(double)                    Sprite.update
  engine.h:23  follow(Node)                              follow

Hidden (1)
  engine.h:7  Node::DumpTree()

Unreachable (5)
  engine.h:20  Sprite::FlipHorizontally()         no declaration leads to it
  engine.h:16  Sprite::Play(String, [bool])       picked by a declaration that doesn't work: Sprite.play
  engine.h:18  Sprite::SetParam(String, Variant)  another overload is cheaper for Sprite.setParam
  engine.h:24  log(String)                        ambiguous for log
  engine.h:25  log(char*)                         ambiguous for log

1 missing, 1 ambiguous, 1 wrong overload, 2 lossy, 5 unreachable
