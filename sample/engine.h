class Node {
  const String& GetName() const;
  void SetName(const String& name);
  int64_t GetID() const;
  void AddChild(Node* child, int index = -1);
  virtual void Update(double seconds);
  hidden void DumpTree() const;
};

class Sprite : public Node {
  explicit Sprite(const String& path);
  void Update(double seconds) override;
  bool IsVisible() const;
  void SetVisible(bool visible);
  void MoveTo(double x, double y, double seconds = 0.0);
  void Play(const String& clip, bool loop = false);
  void SetParam(const String& key, int value);
  void SetParam(const String& key, Variant value);
  static Sprite* Load(const String& path);
  void FlipHorizontally();
};

void follow(Node& target);
void log(const String& message);
void log(const char* message);
